// The fields that numbers are typed into. They read their own text, since a field that's given a
// number takes 1,600 for sixteen hundred, and can't say why it refuses an entry.
import unicode
import widgets/toasts
import ./numerals
import ./shape { Hundredths }

// A field that's left blank just goes back to what it was.
fn refuse(typed: Str, advice: Str) {
  if not unicode.trim(typed).is_empty() { toasts.show(advice, kind: :warning) }
}

pub view HundredthsField(amount: Hundredths, on.enter: Hundredths, ...input) {
  fn enter(typed: Str) {
    wanted = numerals.hundredths(typed)
      else return refuse(typed, "Use a point and at most two decimals, as in 1.25.")
    on.enter(wanted)
  }

  <input inputmode="decimal" value="{amount}" on.change={enter(value)} .../>
}

pub view MillimetersField(amount: Int, on.enter: Int, ...input) {
  fn enter(typed: Str) {
    wanted = numerals.whole(typed) else return refuse(typed, "Use whole millimeters, as in 3650.")
    on.enter(wanted)
  }

  <input inputmode="numeric" value="{amount}" on.change={enter(value)} .../>
}
