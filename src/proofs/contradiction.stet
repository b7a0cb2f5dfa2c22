// Defines the terms that claims about a contradiction use.
part of contradiction

// Whether the breach holds a variable that changes on its own to an earlier value.
pub spec fn holds_free_variable(breach: Breach) -> Bool {
  match breach {
    :wrong_value(mismatch) | :missing_event(mismatch) => mismatch.variable.changes_on_its_own
    :accepted_invalid(_) | :refused_valid(_) | :invalid_reply(_) | :invalid_event(_) => false
  }
}

pub spec fn Mismatch.cites(self, at: Position) -> Bool {
  @reported.grounds.has(at) or @expected.grounds.has(at)
}
