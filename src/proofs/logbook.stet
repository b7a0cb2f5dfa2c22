// Defines the terms that the claims in logbook.stet use.
part of logbook

// Whether the logbook keeps this message as evidence.
pub spec fn Logbook.cites(self, at: Position) -> Bool {
  any note in @notes { note.at == at }
}
