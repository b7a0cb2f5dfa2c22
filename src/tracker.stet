// Follows one variable through a session, so that the checker needn't know whether it travels.
part proofs/tracker

import ./contradiction { Alternatives, Mismatch }
import ./description { Effect, Variable }
import ./goals { Goal }
import ./history { Candidates, History }
import ./logbook { Conflict, Logbook }
import ./messages { Command }
import ./scale { Rank, Span }
import ./session { Position }
import ./values { Stretch }

pub type Tracker { pub readonly variable: Frozen<Variable>, record: Record }

type Record = immediate(History) | travelling(Logbook)

// An opaque value may come back in another spelling, so it can't be compared.
pub fn is_tracked(variable: Variable) -> Bool {
  not variable.changes_on_its_own
    and not variable.is_only_a_type()
    and variable.domain.data_type is not :opaque
}

// Whether a quiet spell says anything of the variable: that it's been announced, or has arrived.
pub fn heeds_quiet(variable: Variable) -> Bool {
  (variable.sends_events or variable.travels) and is_tracked(variable)
}

pub fn Tracker.new(variable: Frozen<Variable>) -> Tracker {
  claim identical(result.variable, variable) and every at: Position { not result.cites(at) }

  record: Record = if variable.travels {
    :travelling(Logbook.new(scale.whole(variable.domain), variable.sends_events))
  } else {
    :immediate(History.new())
  }

  Tracker { variable, record }
}

// The command at `at` had this effect, or if that isn't certain, may have.
pub fn Tracker.apply(edit self, command: Command, effect: Effect, is_certain: Bool, at: Position) {
  claim @follows(old self, at)

  value = command.new_value(effect)
  match edit @record {
    :immediate(history) if is_certain => history.set(value, at)
    :immediate(history) => history.maybe_set(value, at)
    :travelling(book) => {
      span = if value is some(given) { Span.at(rank(@variable, given)) } else { book.whole }
      goal: Goal = if effect.new_value is :stop { :stop } else { :within(span) }
      _ = book.enter(:command(goal, is_certain), at, at)
    }
  }
}

// The reply at `at`, to the request at `asked_at`, has this value as an output.
pub fn Tracker.observe(edit self, value: Str, asked_at: Position, at: Position) -> Mismatch? {
  claim @follows(old self, at) and @supports(result)

  match edit @record {
    :immediate(history) => {
      if history.observe(value, at) { return none }
      history_mismatch(@variable, history, just(value, []))
    }
    :travelling(book) => {
      conflict = try book.enter(:reading(rank(@variable, value)), asked_at, at)
      travel_mismatch(@variable, book, conflict)
    }
  }
}

// The event at `at` has this value.
pub fn Tracker.announce(edit self, value: Str, at: Position) -> Mismatch? {
  claim @follows(old self, at) and @supports(result)

  match edit @record {
    :immediate(history) => {
      if history.announce(value, at) { return none }
      history_mismatch(@variable, history, just(value, listed(history.last_announced()).grounds))
    }
    :travelling(book) => {
      conflict = try book.enter(:event(rank(@variable, value)), at, at)
      travel_mismatch(@variable, book, conflict)
    }
  }
}

// The quiet spell at `at` is a mismatch if an event is missing.
pub fn Tracker.settle(edit self, at: Position) -> Mismatch? {
  claim @follows(old self, at) and @supports(result)

  match edit @record {
    :immediate(history) => {
      if history.settle(at) { return none }
      history_mismatch(@variable, history, listed(history.last_announced()))
    }
    :travelling(book) => {
      conflict = try book.enter(:quiet, at, at)
      travel_mismatch(@variable, book, conflict)
    }
  }
}

fn history_mismatch(
  variable: Frozen<Variable>,
  history: History,
  take reported: Alternatives,
) -> Mismatch {
  expected = listed(history.candidates())
  reported.grounds.append(history.commands_within(reported.grounds + expected.grounds))
  Mismatch { variable, reported, expected }
}

fn just(value: Str, take grounds: List<Position>) -> Alternatives {
  Alternatives { stretches: [Stretch.at(value)], grounds }
}

fn listed(candidates: Candidates?) -> Alternatives {
  known = candidates else panic("an unknown value matches any")
  Alternatives { stretches: known.values.map(value => Stretch.at(value)), grounds: known.grounds }
}

fn travel_mismatch(variable: Frozen<Variable>, book: Logbook, conflict: Conflict) -> Mismatch {
  claim identical(result.variable, variable)
  claim every at: Position { not result.cites(at) or book.cites(at) }

  reported = scale.stretches(variable.domain, conflict.reported)
  expected = scale.stretches(variable.domain, conflict.expected)
  Mismatch {
    variable,
    reported: Alternatives { stretches: reported, grounds: [] },
    expected: Alternatives { stretches: expected, grounds: book.grounds(conflict) },
  }
}

fn rank(variable: Variable, value: Str) -> Rank { scale.rank_of(variable.domain.data_type, value) }
