// The ways in which a message can contradict a description.
part proofs/contradiction

import ./description { Variable }
import ./session { Position }
import ./values { Stretch }

pub data Contradiction {
  at: Position,
  breach: Breach,
  evidence: List<Position>,  // the earlier messages that show why the one at `at` is wrong
  left_out: Size,            // how many refused or invalid commands the evidence does without
}

// The variable that it holds to another value, if it's a wrong value or a missing event.
pub fn Contradiction.variable_name(self) -> Str? { @breach.mismatch()?.variable.name }

pub type Breach =
  | accepted_invalid(reason: Text)
  | refused_valid(Objection)
  | invalid_reply(reason: Text)
  | invalid_event(reason: Text)
  | wrong_value(Mismatch)
  | missing_event(Mismatch)

pub fn Breach.mismatch(self) -> read Mismatch? {
  match self {
    :wrong_value(mismatch) | :missing_event(mismatch) => mismatch
    :accepted_invalid(_) | :refused_valid(_) | :invalid_reply(_) | :invalid_event(_) => none
  }
}

// The device's latest word on a variable is none of the values that it could have. That word is one
// value, except for a missing event that had none before it.
pub data Mismatch { variable: Frozen<Variable>, reported: Alternatives, expected: Alternatives }

// One side of a mismatch: its values, and the messages that they come from.
pub data Alternatives { stretches: List<Stretch>, grounds: List<Position> }

// UPnP's error codes that find fault with the request. Any other, such as 501 Action Failed or a
// maker's own, says that the device couldn't do it just then.
pub table Objection | code: Str | title: Str {
  invalid_action    | "401"     | "Invalid Action"
  invalid_arguments | "402"     | "Invalid Args"
  invalid_value     | "600"     | "Argument Value Invalid"
  out_of_range      | "601"     | "Argument Value Out of Range"
  not_implemented   | "602"     | "Optional Action Not Implemented"
}
