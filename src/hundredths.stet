// A number with two decimal places, of any size.
import big { Nat }

pub data Hundredths { count: Nat }

pub fn Hundredths.is_at_most(self, limit: Hundredths) -> Bool { @count.compare(limit.count) <= 0 }

pub Hundredths is Shown {
  fn text(self) -> Text {
    digits = @count.decimal().pad_start(3, '0')
    "{digits[..digits.size - 2]}.{digits[digits.size - 2..]}"
  }
}

expect [0, 7, 75, 123_456].map(count => "{Hundredths { count: Nat.from_u64(u64(count)) }}")
  == ["0.00", "0.07", "0.75", "1234.56"]
