fn number(text: Str) -> Number { Number.read(text) else panic("a test's number is valid") }

test "a number has one text, however it was written" {
  expect number(each("20.5", "+020.50", "2.05e1", "205E-1")).text() == "20.5"
  expect number(each("0", "-0.0", "0e99999")).text() == "0"
  expect number("-.05").text() == "-0.05"
  expect number("12e2").text() == "1200"
}

test "what no type can hold isn't a number" {
  expect Number.read(each("", "-", "20,5", "1 0", "NaN", "inf", "0x10")) is none
  expect Number.read(each("1e999999999", "1e-999999999", "1".repeat(401))) is none
}

test "steps are exact where floats aren't" {
  expect number("20.3").is_on_step(number("5"), number("0.1"))
  expect not number("20.35").is_on_step(number("5"), number("0.1"))
  expect number("1e300").is_on_step(number("-1e-300"), number("1e-300"))
}

fn hundredths(count: Int) -> Number { number(decimal.text(count, 2)) }

test "numbers agree with a count of hundredths" (a: i16, b: i16, step: u8) {
  expect hundredths(a).is_below(hundredths(b)) == (a < b)
  expect (hundredths(a) == hundredths(b)) == (a == b)
  expect decimal.read(hundredths(a).text(), 2) == Int(a)
  expect hundredths(a).is_on_step(hundredths(b), hundredths(Int(step) + 1))
    == ((Int(a) - b) % (Int(step) + 1) == 0)
}
