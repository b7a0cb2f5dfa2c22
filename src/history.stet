// Tracks what one state variable could currently be.
import ./session { Position }
import ./values { Value }

// A value that the variable had, or may have had.
pub data Entry {
  value: Value? = none,          // none while it could be anything
  cause: Position? = none,       // the request that set it, or none if it's from before the session
  seen_at: Position? = none,     // the latest message that showed it
  settled_at: Position? = none,  // the quiet spell that ruled out any other value
}

fn Entry.could_be(self, value: Str) -> Bool { @value is none or @value == value }

// The entries are in the order of their causes. Each from `current_from` on could be the current
// one: the first is known to have happened, and the others come from unanswered requests.
//
// Events keep their order, but may be late and may skip values. So the next one can have any entry
// from `announced` on.
pub type History {
  entries: List<Entry> = [Entry {}],
  announced: Size = 0,
  current_from: Size = 0,
  last_event: Position? = none,
} where announced <= current_from < entries.size

pub fn History.new() -> History { History {} }

pub fn History.current(self) -> [Entry] { @entries[@current_from..] }

pub spec fn History.allows(self, value: Str) -> Bool {
  any at in @current_from..@entries.size {
    @entries[at].value is none or @entries[at].value == value
  }
}

// A command was carried out. It has no value if it may have left any.
pub fn History.set(edit self, take value: Value?, cause: Position) {
  claim every other: Text { @allows(other) == (old value is none or old value == other) }

  @entries.push(Entry { value, cause })
  @current_from = @entries.size - 1
}

// A command may or may not have been carried out.
pub fn History.maybe_set(edit self, take value: Value?, cause: Position) {
  claim every other: Text {
    @allows(other) == ((old self).allows(other) or old value is none or old value == other)
  }

  @entries.push(Entry { value, cause })
}

// The device says that this is the current value. Returns false if it can't be.
pub fn History.observe(edit self, value: Str, at: Position) -> Bool {
  claim result == (old self).allows(value)
  claim if result {
    every other: Text { @allows(other) == (other == value) }
  }

  offset = @current().find_last_where(entry => entry.could_be(value)) else return false
  @current_from += offset

  // Any later command would have replaced the value, so none of them was carried out.
  @entries.truncate(@current_from + 1)
  @entries[@current_from] = Entry { ..@entries[@current_from], value, seen_at: at }
  true
}

// An event has this value. Returns false if the variable can't have had it since the last event.
pub fn History.announce(edit self, value: Str, at: Position) -> Bool {
  // An event that tells the truth about the present is never blamed.
  claim if (old self).allows(value) { result }

  // The earliest match rules out the least.
  offset = @entries[@announced..].find_where(entry => entry.could_be(value)) else return false
  index = @announced + offset
  @current_from = max(@current_from, index)
  @announced = index
  @entries[index] = Entry { ..@entries[index], value, seen_at: at }
  @last_event = at
  true
}

// The last event, or if there's been none, the message that gave the value before any change.
pub fn History.announced_at(self) -> Position? {
  entry = @entries[@announced]
  @last_event else entry.seen_at else entry.cause
}

// No event is on its way, so the value that was last announced has to be the current one. Returns
// that value if it can't be.
pub fn History.settle(edit self, at: Position) -> Value? {
  announced = copy @entries[@announced].value
  if announced is some(heard) and (@current().size > 1 or @entries[@current_from].value != heard) {
    if not @observe(heard, @announced_at() else at) { return heard }
    @entries[@current_from].settled_at = at
  }

  // With no event so far, and several values possible, it isn't known what would be a change.
  if announced is not none or @current().size == 1 { @announced = @current_from }
  none
}
