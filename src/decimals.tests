test "a decimal stops where it should" {
  expect decimal_at("7", 0) == (7.0, 1)
  expect decimal_at("1 -1234.56 8", 2) == (-1234.56, 10)
  expect decimal_at("0.00000000000001", 0) == (1e-14, 16)
  expect decimal_at("1e5", 0) == (1.0, 1)
  expect decimal_at(each("99999999.99999999", "18446744073709551616", "5.", ".5", "-", ""), 0)
    is none
}

type Places = Int where 1 <= it <= 9

test "a decimal is the same float that to_float gives" (whole: u32, fraction: u32, places: Places) {
  front = Int(whole) % 10.pow(15 - places)
  text = "{each("", "-")}{front}.{(Int(fraction) % 10.pow(places)).zero_pad(places)}"
  expect decimal_at(text, 0) is some((number, end))
    and end == text.size
    and text.to_float() == number
}
