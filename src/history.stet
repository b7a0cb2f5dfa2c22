// Tracks what one state variable could currently be.
import ./session { Position }
import ./values { Value }

// A value that the variable had, or may have had.
pub data Entry {
  value: Value? = none,       // none while it could be anything
  cause: Position? = none,    // the request that set it, or none if it's from before the session
  seen_at: Position? = none,  // the latest message that showed it
}

fn Entry.could_be(self, value: Str) -> Bool { @value is none or @value == value }

// The entries are in the order of their causes. Each from `current_from` on could be the current
// one: the first is known to have happened, and the others come from unanswered requests.
pub type History { entries: List<Entry> = [Entry {}], current_from: Size = 0 }
  where current_from < entries.size

pub fn History.new() -> History { History {} }

pub fn History.current(self) -> [Entry] { @entries[@current_from..] }

// A command was carried out. It has no value if it may have left any.
pub fn History.set(edit self, take value: Value?, cause: Position) {
  @entries.push(Entry { value, cause })
  @current_from = @entries.size - 1
}

// A command may or may not have been carried out.
pub fn History.maybe_set(edit self, take value: Value?, cause: Position) {
  @entries.push(Entry { value, cause })
}

// The device says that this is the current value. Returns false if it can't be.
pub fn History.observe(edit self, value: Str, at: Position) -> Bool {
  offset = @current().find_last_where(entry => entry.could_be(value)) else return false
  @current_from += offset

  // Any later command would have replaced the value, so none of them was carried out.
  @entries.truncate(@current_from + 1)
  @entries[@current_from] = Entry { ..@entries[@current_from], value, seen_at: at }
  true
}
