// Proves that a history never objects to a variable that behaves, whatever is lost or late.
part of history

// What an honest device may do with one variable.
pub type Step =
  // A command is carried out, and leaves this value. The description may not say which it leaves.
  | command(value: Value, is_described: Bool, is_answered: Bool)
  | lost_request(value: Value?)  // a command that never reached the device
  | reading
  | event(skipped: Size)  // announces a value that it has had, from the last one announced on
  | quiet                 // only happens once the current value has been announced

// Takes an honest device through the steps, and returns whether its history accepted them all.
pub fn accepts_honest_device(start: Value, steps: [Step]) -> Bool {
  claim result

  // The run has the variable's values, from the one that was last announced to the current one.
  var history = History.new(), run: List<Value> = [start]
  spec var places: [Int] = [0]
  for at, step in steps {
    invariant history.explains(run, places)

    current = run[run.size - 1]
    match step {
      :command(value, is_described, is_answered) => {
        spec places = places + [history.entries.size]
        run.push(value)
        described: Value? = if is_described { value } else { none }
        if is_answered { history.set(described, at) } else { history.maybe_set(described, at) }
      }
      :lost_request(value) => history.maybe_set(value, at)
      :reading => {
        if not history.observe(current, at) { return false }
        spec places = places.with_item_at(places.size - 1, history.current_from)
      }
      :event(skipped) => if skipped < run.size {
        if not history.announce(run[skipped], at) { return false }
        run.remove_range(0, skipped)
        spec places = places[skipped..]
      }
      :quiet => if run[0] == current {
        if not history.settle(at) { return false }
        run = [current]
        spec places = [history.announced]
      }
    }
  }

  true
}

// Whether each value of the run fits the entry at its place, in order, from end to end.
spec fn History.explains(self, run: [Value], places: [Int]) -> Bool {
  places.size == run.size > 0
    and @may_have_announced(run[0])
    and places[places.size - 1] >= @current_from
    and every at, place in places {
      @announced <= place < @entries.size and @entries[place].could_be(run[at])
    }
    and every later in 0..run.size {
      every earlier in 0..later {
        places[earlier] < places[later]
          or places[earlier] == places[later] and run[earlier] == run[later]
      }
    }
}
