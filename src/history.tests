import ./model { Level, Move, Run }

fn candidates(history: History) -> List<Value>? { history.candidates()?.values.keys() }

test "the first reading may be anything, and the next has to agree" {
  var history = History.new()
  expect history.observe("a", 0) and history.observe("a", 1)
  expect not history.observe("b", 2)
  expect history.current() == [Entry { known: :exactly("a"), seen_at: 1 }]
}

test "a command replaces the value, with an unknown one if need be" {
  var history = History.new()
  history.set("a", 0)
  expect not history.observe("b", 1)
  history.set(none, 2)
  expect history.observe("b", 3)
  expect history.current()
    == [Entry { known: :exactly("b"), cause: 2, seen_at: 3, narrowed_by: [3] }]
}

test "unanswered commands leave several values, until a reading picks one" {
  var history = History.new()
  history.set("a", 0)
  history.maybe_set("b", 1)
  history.maybe_set("c", 2)
  expect candidates(history) == ["a", "b", "c"]
  expect not history.observe("d", 3)

  seen: Value = each("a", "b", "c")
  expect history.observe(seen, 3) and candidates(history) == [seen]
}

// Returns false if the history takes the move for a contradiction.
fn History.follow(edit self, move: Move) -> Bool {
  match move {
    :set(level, true) => @set(level.name, 0)
    :set(level, false) => @maybe_set(level.name, 0)
    :reset(true) => @set(none, 0)
    :reset(false) => @maybe_set(none, 0)
    :reading(level) => return @observe(level.name, 0)
    :event(level) => return @announce(level.name, 0)
    :quiet => return @settle(0)
  }

  true
}

// Compares every sequence of `depth` more moves with the model. The levels are interchangeable, so
// of those beyond the `used` ones it only tries the first.
fn explore(history: History, runs: [Run], used: Size, depth: Size) {
  var moves: List<(Move, Size)> = [(:quiet, used)]
  if depth > 1 { moves.append([(:reset(true), used), (:reset(false), used)]) }
  for index, level in Level.all.first_items(used + 1) {
    now_used = max(used, index + 1)
    moves.append([(:reading(level), now_used), (:event(level), now_used)])
    if depth > 1 {
      moves.append([(:set(level, true), now_used), (:set(level, false), now_used)])
    }
  }

  for (move, now_used) in moves {
    var next = copy history
    left = model.after(runs, :position, move.step())
    expect next.follow(move) == not left.is_empty()
    if depth > 1 and not left.is_empty() { explore(next, left, now_used, depth - 1) }
  }
}

test "every sequence of up to seven moves is judged as the model judges it" {
  set_time_limit(120s)
  explore(History.new(), model.any_start(), 0, 7)
}
