// How a typed number is read. The browser's language makes no difference.
import unicode
import ./shape { Hundredths }

const digits = ascii_set("0123456789")

// Puts other scripts' digits, points and minus signs into ASCII, and drops what can't be seen.
fn respelled(typed: Str) -> Text {
  var text = ""
  for char in unicode.trim(typed).chars {
    if unicode.digit_value(char) is some(digit) {
      text.add("{digit}")
    } else if not unicode.is_default_ignorable(char) {
      text.push_char(match char {
        '．' | '٫' => '.'
        '－' | '−' => '-'
        else => char
      })
    }
  }

  text
}

// A comma is never taken, since 1,600 could be either of two numbers. Nor is 1.600.
pub fn hundredths(typed: Str) -> Hundredths? {
  text = respelled(typed)
  if text.cut('.') is (_, some(decimals)) and decimals.bytes.skip(0, digits) > 2 { return none }
  Hundredths.read(text)
}

// Commas may set off thousands, as in 4,620 or India's 1,00,000, but 46,20 has a decimal comma.
pub fn whole(typed: Str) -> Int? {
  text = respelled(typed)
  groups = text.split(',').list()
  if groups is [first, .., last] {
    lead = first.strip_prefix("-") else first.strip_prefix("+") else first
    if not 1 <= lead.size <= 3 or lead[0] == '0' or last.size != 3 { return none }
    if not groups[1..].all(group => 2 <= group.size <= 3) { return none }
  }

  groups.join("").to_int()
}
