// Reads a list of channels, such as "0,4..7".

pub type BadChannels = malformed | missing(channel: Int, count: Int) | repeated(Int)

pub BadChannels is Shown {
  fn text(self) -> LogLine {
    match self {
      :malformed => "--channels takes numbers and rising ranges, as in 0,4..7"
      :missing(channel, count) => "there's no channel {channel}, as they go from 0 to {count - 1}"
      :repeated(channel) => "channel {channel} is requested twice"
    }
  }
}

// With no list, every channel is wanted.
pub fn parse(list: Str?, count: Size) -> List<Size> {
  claim if list is none {
    succeeds and result.size == count and every at, channel in result { channel == at }
  }

  claim if succeeds {
    every channel in result { channel < count }
  }

  text = list else return List<Size>.filled_by(count, channel => channel)

  var channels = Set<Size>()
  for item in text.split(',') {
    (start, end) = item.cut_text("..")
    (first, last) = (parse_channel(start, count), parse_channel(end else start, count))
    if first > last { fail BadChannels.malformed }
    for channel in first..=last {
      if channels.has(channel) { fail BadChannels.repeated(channel) }
      channels.add(channel)
    }
  }

  channels.keys()
}

fn parse_channel(text: Str, count: Size) -> Size {
  channel = text.trim().to_int() else fail BadChannels.malformed
  if not 0 <= channel < count { fail BadChannels.missing(channel, count) }
  channel
}

expect parse(none, 3) == [0, 1, 2]
expect parse("7, 2..4,0", 8) == [7, 2, 3, 4, 0]
expect parse("6..8", 8) fails :missing(8, 8)
expect parse("-1", 8) fails :missing(-1, 8)
expect parse("1..3,2", 8) fails :repeated(2)

test "a malformed list is refused" {
  expect parse(each("", "1,", "3..1", "1-3", "1.."), 8) fails :malformed
}
