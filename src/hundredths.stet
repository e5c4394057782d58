// A number with two decimal places, of any size.
import big { Nat }

pub data Hundredths { count: Nat }

pub fn Hundredths.is_at_most(self, limit: Hundredths) -> Bool { @count.compare(limit.count) <= 0 }

pub Hundredths is Shown {
  fn text(self) -> Text {
    digits = @count.decimal().pad_start(3, '0')
    "{digits[..digits.size - 2]}.{digits[digits.size - 2..]}"
  }
}

pub Hundredths is FromText {
  misfit = "has to be digits with at most two decimal places, such as 0 or 0.75"

  fn read(text: Str) -> Hundredths? {
    (whole, after_point) = text.cut('.')
    places = after_point else "00"
    if whole.is_empty() or not 1 <= places.size <= 2 { return none }
    digits = "{whole}{places.pad_end(2, '0')}"
    Hundredths { count: try Nat.parse_decimal(digits, digits.size) }
  }
}

expect [0, 7, 75, 123_456].map(count => "{Hundredths { count: Nat.from_u64(u64(count)) }}")
  == ["0.00", "0.07", "0.75", "1234.56"]

test "a number is read with up to two places" {
  (text, shown) = each(
    ("0", "0.00"),
    ("0.5", "0.50"),
    ("007.05", "7.05"),
    ("99999999999999999999999", "99999999999999999999999.00"),
  )
  expect Hundredths.read(text) is some(number) and "{number}" == shown
}

test "anything else is refused" {
  text = each("", ".", ".5", "1.", "0.750", "-0", "+1", "1e2", "1.e", "1..", " 1", "1,000", "1.é")
  expect Hundredths.read(text) is none
}
