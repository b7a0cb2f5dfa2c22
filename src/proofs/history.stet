// Defines the terms that the claims in history.stet use.
part of history

spec fn Entry.cites(self, at: Position) -> Bool {
  @cause == at or @seen_at == at or @settled_at == at or @narrowed_by.has(at)
}

pub spec fn History.allows(self, value: Str) -> Bool {
  any at in @current_from..@entries.size { @entries[at].could_be(value) }
}

// Whether the next event may have this value.
pub spec fn History.may_announce(self, value: Str) -> Bool {
  any at in @announced..@entries.size { @entries[at].could_be(value) }
}

// Whether this could be the value that was last announced.
pub spec fn History.may_have_announced(self, value: Str) -> Bool {
  @entries[@announced].could_be(value)
}

// Whether the history keeps this message as evidence.
pub spec fn History.cites(self, at: Position) -> Bool {
  @last_event == at or @last_quiet == at or any entry in @entries { entry.cites(at) }
}

// Whether the only message that's become evidence since `before` is the one at `latest`.
pub spec fn History.cites_only(self, before: History, latest: Position) -> Bool {
  every at: Position { not @cites(at) or at == latest or before.cites(at) }
}
