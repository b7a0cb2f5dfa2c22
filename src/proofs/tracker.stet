// Defines the terms that the claims in tracker.stet use.
part of tracker

// Whether the tracker keeps this message as evidence.
pub spec fn Tracker.cites(self, at: Position) -> Bool {
  match @record {
    :immediate(history) => history.cites(at)
    :travelling(book) => book.cites(at)
  }
}

// Whether it's the tracker from `before`, with no new evidence but the message at `latest`.
pub spec fn Tracker.follows(self, before: Tracker, latest: Position) -> Bool {
  identical(@variable, before.variable)
    and every at: Position { not @cites(at) or at == latest or before.cites(at) }
}

// Whether the mismatch, if there's one, is about this variable and has its grounds from here.
pub spec fn Tracker.supports(self, found: Mismatch?) -> Bool {
  mismatch = found else return true
  identical(mismatch.variable, @variable)
    and every at: Position { not mismatch.cites(at) or @cites(at) }
}
