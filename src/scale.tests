import ./samples { describe, range, variable }

fn ranged(data_type: Str, minimum: Str, maximum: Str, step: Str = "", more: Str = "") -> Domain {
  device = describe(variable("V", data_type, range(minimum, maximum, step) + more))
  device.variables.values()[0].domain
}

fn worded(domain: Domain, spans: [Span]) -> Text {
  stretches(domain, Places.of(spans)).map(stretch => "{stretch.first}..{stretch.last}").join(" ")
}

fn stretches_of(domain: Domain, listed: Str) -> Text {
  worded(domain, listed.words().map(value => Span.at(rank_of(domain.data_type, value))))
}

test "ranks are in the order of their numbers, and lead back to them" {
  (name, rising) = each(
    ("i8", "-9223372036854775808 -10 -9 -0 +05 9223372036854775807"),
    ("ui8", "0 0000000000000000000000007 18446744073709551614 18446744073709551615"),
    ("r4", "-3.4e38 -0.5 -1e-45 -0 1e-45 21.100000381 3.4e38"),
    ("r8", "-1.7e308 -5e-324 0 +.1 0.10000000000000002 1.7e308"),
    ("fixed.14.4", "-99999999999999.9999 -0.0001 0 2.05e1 20.50010 99999999999999.9999"),
  )
  data_type = DataType.named(name) else panic("a test's type exists")
  ranks = rising.words().map(text => rank_of(data_type, text))
  for at, text in rising.words().list() {
    expect at == 0 or ranks[at - 1] < ranks[at]
    expect number_at(data_type, ranks[at]) == data_type.number(text)
  }
}

test "the whole of a range ends on allowed values" {
  list = "<allowedValueList><allowedValue>7</allowedValue><allowedValue>2</allowedValue>"
    + "</allowedValueList>"
  (domain, expected) = each(
    (ranged("i1", "-100", "100", "50"), "-100..100"),
    (ranged("ui1", "0", "100", "30"), "0..90"),
    (ranged("r4", "0", "20.01", "0.0078125"), "0..20.007813"),
    (ranged("r8", "-0.5", "0.5"), "-0.5..0.5"),
    (ranged("ui1", "0", "9", more: list), "2..7"),
  )
  expect worded(domain, [whole(domain)]) == expected
}

test "a stretch is only broken by an allowed value" {
  expect stretches_of(ranged("ui1", "0", "100", "10"), "40 0 10 20") == "0..20 40..40"
  expect stretches_of(ranged("i1", "-9", "9"), "-1 0 2") == "-1..0 2..2"
  expect stretches_of(ranged("r4", "0", "9"), "1 2") == "1..1 2..2"
  expect stretches_of(ranged("fixed.14.4", "0", "9", "0.1"), "0.2 0.3 0.5") == "0.2..0.3 0.5..0.5"

  sensor = ranged("r4", "0", "85", "0.0078125")
  expect stretches_of(sensor, "20 20.0078125 20.0234375") == "20..20.007813 20.023438..20.023438"

  items = [1, 5, 6, 9].map(value => "<allowedValue>{value}</allowedValue>").join("")
  listed = ranged("ui1", "0", "9", more: "<allowedValueList>{items}</allowedValueList>")
  expect stretches_of(listed, "1 5 9") == "1..5 9..9"
}

type Small = Int where 0 <= it <= 12

test "places hold just what their spans do" (
  one: List<(Small, Small)>,
  other: List<(Small, Small)>,
) {
  (first, second) = (places_of(one), places_of(other))
  for rank in 0..=12 {
    expect first.has(rank) == one.any(((low, high)) => low <= rank <= high)
    expect first.intersection(second).has(rank) == (first.has(rank) and second.has(rank))
  }
}

fn places_of(ends: [(Small, Small)]) -> Places {
  Places.of(ends.map(((low, high)) => Span { low, high }))
}
