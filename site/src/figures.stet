// How numbers are written on the page.

// Times are given in full, since a rounded last moment could be one that's too late.
pub fn seconds(milliseconds: Int) -> Text {
  "{milliseconds / 1000}.{(milliseconds % 1000).zero_pad(3)}"
}

pub fn brief_seconds(milliseconds: Int) -> Text {
  hundredths = (milliseconds + 5) / 10
  "{hundredths / 100}.{(hundredths % 100).zero_pad(2)}"
}

pub fn millimeters(length: F64) -> Text { length.round().to_int_clamped().with_commas() }

// Two decimal places, with a real minus sign, and never a minus on zero.
pub fn signed(amount: F64) -> Text {
  digits = amount.abs().to_fixed(2)
  if amount < 0.0 and digits != "0.00" { "−{digits}" } else { digits }
}

expect seconds(12_034) == "12.034"
expect [brief_seconds(15_485), brief_seconds(9996)] == ["15.49", "10.00"]
expect millimeters(12_033.6) == "12,034"
expect [signed(-0.004), signed(-0.8), signed(1.0)] == ["0.00", "−0.80", "1.00"]
