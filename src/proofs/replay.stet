// Proves the rules that compare the verdicts on two sessions.
part of checker

// A session that's cut short has the same contradiction if it still has that message, and otherwise
// none. So no earlier message would have been reported, and no later one matters.
pub proof fn reports_the_first(device: Description, whole: Session, cut: Session) {
  require cut.messages.size <= whole.messages.size
  require every at, message in cut.messages { identical(message, whole.messages[at]) }

  claim if first_contradiction(device, whole) returns verdict
      and first_contradiction(device, cut) returns sooner {
    if passed_count(whole, verdict) < cut.messages.size {
      is_same(verdict, sooner)
    } else {
      sooner is none
    }
  }

  replays_agree(device, whole.messages, cut.messages, cut.messages.size)
}

// Swapping refused commands for any others leaves the verdict as it was, so what they asked for
// never counts. A refusal that may itself be blamed has to stay.
pub proof fn refused_commands_do_not_matter(device: Description, one: Session, other: Session) {
  require one.messages.size == other.messages.size
  require every at, message in one.messages { are_alike(device, message, other.messages[at]) }

  claim if first_contradiction(device, one) returns verdict
      and first_contradiction(device, other) returns swapped {
    is_same(verdict, swapped)
  }

  replays_agree(device, one.messages, other.messages, one.messages.size)
}

// The evidence is left out, since it lists refused commands.
spec fn is_same(one: Contradiction?, other: Contradiction?) -> Bool {
  one?.at == other?.at and identical(one?.breach, other?.breach)
}

spec fn are_alike(device: Description, one: Message, other: Message) -> Bool {
  identical(one, other) or is_fair_refusal(device, one) and is_fair_refusal(device, other)
}

// The state after some messages, and what was wrong with the last of them.
data Progress { state: State, breach: Breach? }

// Checks the first `count` messages, with no look at the refused commands among them. Returns none
// if one before the last is a contradiction.
spec fn replay(device: Description, all: [Message], count: Int) -> Progress? {
  if count <= 0 or count > all.size { return Progress { state: State {}, breach: none } }
  before = try replay(device, all, count - 1)
  if before.breach is not none { return none }
  if is_fair_refusal(device, all[count - 1]) { return before }
  before.state.after(device, all[count - 1], try Position.of(count - 1))
}

fn State.after(self, device: Description, message: Message, at: Position) -> Progress? {
  var state = self
  breach = state.check(device, message, at)
  Progress { state, breach }
}

// Whether the replay gets as far as the last of `count` messages, and finds this there.
spec fn ends_with(device: Description, all: [Message], count: Int, breach: Breach?) -> Bool {
  replay(device, all, count) is some(progress) and identical(progress.breach, breach)
}

proof fn replays_agree(device: Description, one: [Message], other: [Message], count: Int) {
  require 0 <= count <= one.size, count <= other.size
  require every at in 0..count { are_alike(device, one[at], other[at]) }

  claim every done in 0..=count {
    identical(replay(device, one, done), replay(device, other, done))
  }

  if count > 0 { replays_agree(device, one, other, count - 1) }
}
