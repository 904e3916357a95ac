fn number(word: Str) -> Number { Number.parse(word) else panic("not a number") }

expect number("13.0100").text() == "13.01"
expect number("-.5").text() == "-0.5"
expect number("+1200").text() == "1200.0"
expect number("0.1873113696D+02").text() == "18.73113696"
expect number("1e-6").text() == "0.000001"
expect number("-12.5e-8").text() == "-1.25E-07"
expect number("9999999999").text() == "9999999999.0"
expect number("1e10").text() == "1.0E+10"
expect number("-0.000D+05").text() == "0.0"

test "a value is the same however it's spelled" {
  expect number(each("0.50", ".5", "+00.5", "5.0D-01", "5e-1", "500.d-3", "0.05E+1"))
    == number("0.5")
  expect number(each("0", "-0.0", "0e99")) == Number.zero()
  expect number("1.000") == Number.one()
}

test "digits that a float would lose are kept" {
  long = "0.1000000000000000000000000000000000000001"
  expect number(long).text() == long
  expect number(long) != number("0.1")
  expect number("1e-400").text() == "1.0E-400"
}

test "what isn't a number is refused" {
  word = each(
    "",
    ".",
    "-",
    "e5",
    "1e",
    "1e+",
    "1.2.3",
    "--1",
    "-+1",
    "1,5",
    "1e2.0",
    "1e2e3",
    "nan",
    "inf",
    "0x10",
    "1_000",
    "1e1_0",
    " 1",
    "１",
    "1e2147483648",
    "0.1e-9223372036854775808",
  )
  expect Number.parse(word) is none
}

test "what's written reads back the same" (whole: Int, fraction: u64, zeros: u8, power: i16) {
  value = number("{whole}.{"0".repeat(zeros)}{fraction}E{power}")
  expect Number.parse(value.text()) == value
}

test "equality and order agree with integers" (a: u16, a_places: u8, b: u16, b_places: u8) {
  // Each is the integer over 10, 100 or 1,000, which is a whole number of thousandths.
  first = number("{Int(a) + 1}e-{a_places % 4}")
  second = number("{Int(b) + 1}e-{b_places % 4}")
  first_thousandths = (Int(a) + 1) * 10.pow(3 - a_places % 4)
  second_thousandths = (Int(b) + 1) * 10.pow(3 - b_places % 4)
  expect (first == second) == (first_thousandths == second_thousandths)
  expect (first < second) == (first_thousandths < second_thousandths)
}

test "a product agrees with integers" (a: i32, a_power: i8, b: i32, b_power: i8) {
  product = number("{Int(a) * Int(b)}e{Int(a_power) + Int(b_power)}")
  expect number("{a}e{a_power}").times(number("{b}e{b_power}")) == product
}

expect number("1.00000000000000000001").times(number("1.00000000000000000001"))
  == number("1.0000000000000000000200000000000000000001")

expect number("1e2000000000").times(number("1e2000000000")) is none
