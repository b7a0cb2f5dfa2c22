fn candidates(history: History) -> List<Value>? { history.candidates()?.values.keys() }

test "the first reading may be anything, and the next has to agree" {
  var history = History.new()
  expect history.observe("a", 0) and history.observe("a", 1)
  expect not history.observe("b", 2)
  expect history.current() == [Entry { known: :exactly("a"), seen_at: 1 }]
}

test "a command replaces the value, with an unknown one if need be" {
  var history = History.new()
  history.set("a", 0)
  expect not history.observe("b", 1)
  history.set(none, 2)
  expect history.observe("b", 3)
  expect history.current() == [Entry { known: :exactly("b"), cause: 2, seen_at: 3 }]
}

test "unanswered commands leave several values, until a reading picks one" {
  var history = History.new()
  history.set("a", 0)
  history.maybe_set("b", 1)
  history.maybe_set("c", 2)
  expect candidates(history) == ["a", "b", "c"]
  expect not history.observe("d", 3)

  seen: Value = each("a", "b", "c")
  expect history.observe(seen, 3) and candidates(history) == [seen]
}
