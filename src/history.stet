// Tracks what one state variable could currently be.
part proofs/history, proofs/honest_device

import ./session { Position }
import ./values { Value }

// What's known of one value. Only a quiet spell that comes before any event leaves `one_of`.
type Known = nothing | exactly(Value) | one_of(Set<Value>)

// A value that the variable had, or may have had.
data Entry {
  known: Known = :nothing,
  cause: Position? = none,           // the request that set it, or none if none did
  seen_at: Position? = none,         // the latest message that showed it
  settled_at: Position? = none,      // the latest quiet spell that ruled out a change from it
  narrowed_by: List<Position> = [],  // what else it took to rule out its other values
  reached_in: Position? = none,      // the event that had both an earlier value and this one
}

fn Entry.could_be(self, value: Str) -> Bool {
  match @known {
    :nothing => true
    :exactly(only) => only == value
    :one_of(several) => several.has(value)
  }
}

fn Entry.values(self) -> List<Value> {
  claim @known is :nothing or every value: Text { result.has(value) == @could_be(value) }

  match @known {
    :nothing => []
    :exactly(only) => [only]
    :one_of(several) => several.keys()
  }
}

fn Entry.grounds(self) -> List<Position> {
  claim every at in result { @cites(at) }

  [@cause, @seen_at, @settled_at].filter_map(position => position) + @narrowed_by
}

fn Entry.show(edit self, value: Str, at: Position) {
  // A command that doesn't give the value is no use without the first message that did.
  if @known is :nothing and @cause is not none { @narrowed_by.push(at) }
  @known = :exactly(value)
  @seen_at = at
}

// Some values, and the messages that they come from.
pub data Candidates { values: Set<Value> = Set(), grounds: List<Position> = [] }

// The entries are in the order of their causes. Each from `current_from` on could be the current
// one: the first is known to have happened, and the others come from unanswered requests.
//
// Events keep their order, but may be late and may skip values. So the next one can have any entry
// from `announced` on. Until there's been an event, the first entry stands in for the last one.
pub type History {
  entries: List<Entry> = [Entry {}],
  announced: Size = 0,
  current_from: Size = 0,
  last_event: Position? = none,
  last_quiet: Position? = none,  // the latest since that event to rule out some late ones
} where announced <= current_from < entries.size

pub fn History.new() -> History { History {} }

fn History.current(self) -> [Entry] { @entries[@current_from..] }

// What the variable could currently be. Returns none if that's anything.
pub fn History.candidates(self) -> Candidates? {
  claim if result is some(found) {
    every at in found.grounds { @cites(at) }
  }

  claim every value: Text {
    @allows(value) == (result is none or result?.values.has(value) == true)
  }

  var found = Candidates {}
  for at in @current_from..@entries.size {
    invariant every ground in found.grounds { @cites(ground) }

    entry = @entries[at]
    if entry.known is :nothing { return none }

    // One reason for each value is enough, however many unanswered requests asked for it.
    count = found.values.size
    found.values.extend(entry.values())
    if found.values.size > count { found.grounds.append(entry.grounds()) }
  }

  found
}

// The value that later events have to follow on from. Returns none if it could be anything.
pub fn History.last_announced(self) -> Candidates? {
  claim if result is some(found) {
    every at in found.grounds { @cites(at) }
  }

  entry = @entries[@announced]
  if entry.known is :nothing { return none }
  Candidates { values: Set.of(entry.values()), grounds: @announced_by() }
}

fn History.announced_by(self) -> List<Position> {
  claim every at in result { @cites(at) }

  var grounds = if @last_event is some(event) { [event] } else { @entries[@announced].grounds() }
  if @last_quiet is some(quiet) { grounds.push(quiet) }
  grounds
}

// The commands that explain how any of these messages could announce one value and then another.
pub fn History.commands_within(self, messages: [Position]) -> List<Position> {
  claim every at in result { @cites(at) }

  shown = Set.of(messages)
  @entries.filter_map(entry => if shown.has(try entry.reached_in) { entry.cause } else { none })
}

// A command was carried out. It has no value if it may have left any.
pub fn History.set(edit self, take value: Value?, cause: Position) {
  claim @cites_only(old self, cause)
  claim every other: Text { @allows(other) == (old value is none or old value == other) }

  @maybe_set(value, cause)
  @current_from = @entries.size - 1
}

// A command may or may not have been carried out.
pub fn History.maybe_set(edit self, take value: Value?, cause: Position) {
  claim @cites_only(old self, cause)
  claim every other: Text {
    @allows(other) == ((old self).allows(other) or old value is none or old value == other)
  }

  known: Known = if take value is some(given) { :exactly(given) } else { :nothing }
  @entries.push(Entry { known, cause })
}

// The device says that this is the current value. Returns false if it can't be.
pub fn History.observe(edit self, value: Str, at: Position) -> Bool {
  claim @cites_only(old self, at)
  claim result == (old self).allows(value)
  claim if result {
    every other: Text { @allows(other) == (other == value) }
  }

  offset = @current().find_last_where(entry => entry.could_be(value)) else return false
  @current_from += offset

  // Any later command would have replaced the value, so none of them was carried out.
  @entries.truncate(@current_from + 1)
  @entries[@current_from].show(value, at)
  true
}

// An event has this value. Returns false if the variable can't have had it since the last event.
pub fn History.announce(edit self, value: Str, at: Position) -> Bool {
  claim @cites_only(old self, at)

  // An event that tells the truth about the present is never blamed.
  claim if (old self).allows(value) { result }
  claim result == (old self).may_announce(value)
  claim if result {
    every other: Text { @may_have_announced(other) == (other == value) }
  }

  // The earliest match rules out the least.
  offset = @entries[@announced..].find_where(entry => entry.could_be(value)) else return false
  index = @announced + offset
  if offset > 0 {
    // It takes the previous event to show that this one isn't just late.
    if @entries[index].known is :nothing { @entries[index].narrowed_by = @announced_by() }
    if @last_event == at { @entries[index].reached_in = at }
    @last_quiet = none
  }

  @current_from = max(@current_from, index)
  @announced = index
  @entries[index].show(value, at)
  @last_event = at
  true
}

// No event is on its way, so the value that was last announced has to be the current one. Returns
// false if it can't be.
pub fn History.settle(edit self, at: Position) -> Bool {
  claim @cites_only(old self, at)
  claim every value: Text {
    if (old self).allows(value) and (old self).may_have_announced(value) {
      result and @allows(value)
    }
  }

  claim every value: Text {
    if result and @may_announce(value) {
      (old self).allows(value) and (old self).may_have_announced(value)
    }
  }

  // Nothing is left for an event to announce.
  claim if result { @announced == @entries.size - 1 }

  if @announced == @entries.size - 1 { return true }

  if @current() is [only] and only.known is :exactly(value) {
    if not @entries[@announced].could_be(value) { return false }
  } else {
    if @announced < @current_from and @candidates() is some(current) {
      if not @entries[@announced].narrow(current, at) { return false }
    }

    // Whatever the commands since then did, they left the value as it was.
    @current_from = @announced
    @entries.truncate(@current_from + 1)
    @entries[@current_from].settled_at = at
  }

  @announced = @current_from
  @last_quiet = at
  true
}

// Keeps only the values that are among the candidates. Returns false if there are none.
fn Entry.narrow(edit self, candidates: Candidates, quiet: Position) -> Bool {
  claim every at: Position {
    not @cites(at) or at == quiet or (old self).cites(at) or candidates.grounds.has(at)
  }

  claim every value: Text {
    (result and @could_be(value)) == ((old self).could_be(value) and candidates.values.has(value))
  }

  left = candidates.values.filter(value => @could_be(value))
  if left.is_empty() { return false }
  if @known is :exactly(_) { return true }

  if not (@known is :one_of(before) and before.size == left.size) {
    @narrowed_by.append(candidates.grounds + [quiet])
  }

  @known = :one_of(left)
  true
}
