fn domain(type_name: Str) -> Domain {
  Domain { type_name, data_type: DataType.named(type_name) else panic("a test's type exists") }
}

fn ranged(type_name: Str, minimum: Str, maximum: Str, step: Str) -> Domain {
  bounds = Bounds { minimum: literal(minimum), maximum: literal(maximum) }
  Domain { ..domain(type_name), range: Range { bounds, step: Number.read(step) } }
}

fn plain(value: Str) -> Judgment { :allowed(Allowed { value, is_plain: true }) }
fn unusual(value: Str) -> Judgment { :allowed(Allowed { value, is_plain: false }) }

test "each integer type ends where it should" {
  (name, bits) = each(("1", 8), ("2", 16), ("4", 32), ("8", 64))
  count = i128(1) << bits
  (type_name, low, high) =
    each(("ui{name}", i128(0), count - 1), ("i{name}", -count / 2, count / 2 - 1))
  for edge in [low, high] { expect domain(type_name).judge("{edge}") == plain("{edge}") }
  for beyond in [low - 1, high + 1] {
    expect domain(type_name).judge("{beyond}") == :forbidden("isn't a valid {type_name}")
  }
}

test "int is as wide as i8, and number and float are as precise as r8" {
  expect DataType.named("int") == DataType.named("i8")
  expect domain(each("r8", "number", "float")).judge("21.100000381") == plain("21.100000381")
}

test "text of the wrong type is forbidden" {
  expect domain("i4").judge(each("", "5.0", "1e2", "five", "5-", "--5")) is :forbidden(_)
  expect domain("r4").judge(each("", "20,5", "NaN", "inf", "1e39")) is :forbidden(_)
  expect domain("r8").judge("1e309") is :forbidden(_)
  expect domain("fixed.14.4").judge(each("0.00001", "100000000000000", "-1e14")) is :forbidden(_)
  expect domain("boolean").judge(each("", "2", "on")) is :forbidden(_)
  expect domain("char").judge(each("", "ab")) is :forbidden(_)
  expect DataType.named("integer") is none
}

test "a value has one spelling, and an unusual one is noted" {
  expect domain("ui1").judge(each("+5", "005")) == unusual("5")
  expect domain("ui1").judge("-0") == unusual("0")
  expect domain("r8").judge(each("20", "20.0", "20.00")) == plain("20")
  expect domain("r8").judge(each("20.", "2e1", "20.00000000000000000001")) == unusual("20")
  expect domain("fixed.14.4").judge("-99999999999999.9990") == plain("-99999999999999.999")
  expect domain("r4").judge("21.100000381") == unusual("21.1")
  expect domain("boolean").judge(each("1", "true", "yes")) == plain("1")
  expect domain("boolean").judge(each("0", "false", "no")) == plain("0")
  expect domain("boolean").judge("True") == unusual("1")
  expect domain("char").judge("è") == plain("è")
  expect domain("string").judge("") == plain("")
  expect domain("time").judge("25:61") == unusual("25:61")
}

test "a device has to accept a fixed.14.4 just when its digits fit the type" (
  whole: u64,
  fraction: u16,
) {
  before = "{whole}".first_bytes(each(1, 14, 15))
  after = "{fraction}".first_bytes(each(0, 1, 4, 5)) + "0".repeat(each(0..=5))
  text = if after.is_empty() { "{before}" } else { "{before}.{after}" }
  expect (domain("fixed.14.4").judge(text) is :allowed(allowed) and allowed.is_plain)
    == (before.size <= 14 and after.size <= 4)
}

test "a range says which of its limits was broken" {
  setpoint = ranged("r4", "5", "30", "0.5")
  expect setpoint.judge(each("5", "20.5", "30")) is :allowed(_)
  expect setpoint.judge("4.5") == :forbidden("is below the minimum of 5")
  expect setpoint.judge("30.5") == :forbidden("is above the maximum of 30")
  expect setpoint.judge("20.25") == :forbidden("isn't a whole number of steps of 0.5 from 5")
  expect ranged("r4", "5", "30", "").judge("20.25") == plain("20.25")
}

test "a range allows just the values that stepping from its minimum reaches" {
  step = each(1..=7)
  tilt = ranged("i1", "-11", "20", "{step}")
  var reached = Set<Int>(), next = -11
  while next <= 20 {
    reached.add(next)
    next += step
  }

  for n in -20..30 { expect (tilt.judge("{n}") is :allowed(_)) == reached.has(n) }
}

test "a list allows only its values, in their own case" {
  choices: List<Value> = ["Heat", "Off"]
  mode = Domain { ..domain("string"), choices: Set.of(choices) }
  expect mode.judge("Heat") == plain("Heat")
  expect mode.judge(each("heat", "")) == :forbidden("isn't one of the allowed values")
}

test "only a value that isn't one word is quoted" {
  expect ["-20.5", "", "20,5", `a "\"`].map(text => shown(text))
    == ["-20.5", `""`, `"20,5"`, `"a \"\\\""`]
}
