test "any amount reads back as it's shown, but not with a comma or a third decimal" (units: i32) {
  amount = Hundredths.units(units)
  shown = "{amount}"
  expect hundredths(shown) == amount
  expect hundredths("{shown}0") is none and hundredths(shown.replace(".", ",")) is none
  for at in 0..=shown.size { expect hundredths("{shown[..at]},{shown[at..]}") is none }
}

test "any whole number reads back with or without its commas, but not with decimals" (number: Int) {
  expect whole("{number}") == number and whole(number.with_commas()) == number
  expect [".5", ".500", ",5", ",50", ",5000"].all(decimals => whole("{number}{decimals}") is none)
}

test "commas that don't set off thousands are refused" {
  expect ["0,620", "-0,620", ",620", "4620,", "1234,567", "1,2,345", "1,2345,678", "4,,620"].all(
    typed => whole(typed) is none
  )
}

test "a pasted minus sign or direction mark is understood" {
  expect whole("\u{200e}−4,620") == -4620 and hundredths("－１．５") == Hundredths.units(-150)
}
