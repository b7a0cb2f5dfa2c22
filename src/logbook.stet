// Keeps what a session says of a travelling variable, and picks the messages that show a conflict.
import ./goals { Goal }
import ./scale { Places, Rank, Span }
import ./session { Position }
import ./travel { Travel }

pub type Fact = command(Goal, is_certain: Bool) | reading(Rank) | event(Rank) | quiet

// The device's latest word on the variable is none of the places where it could be.
pub data Conflict { reported: Places, expected: Places }

// A report shows a whole exchange or event, so the notes that began together stay together.
data Note { fact: Fact, began_at: Position, at: Position }

pub type Logbook {
  pub readonly whole: Span,
  sends_events: Bool,
  travel: Travel,
  notes: List<Note> = [],
}

pub fn Logbook.new(whole: Span, sends_events: Bool) -> Logbook {
  claim every at: Position { not result.cites(at) }

  Logbook { whole, sends_events, travel: Travel.new(Places.of([whole])) }
}

// Whether the logbook keeps this message as evidence.
pub spec fn Logbook.cites(self, at: Position) -> Bool {
  any note in @notes { note.at == at }
}

// The message at `at` says this. If it's a reply, its request is at `began_at`.
pub fn Logbook.enter(edit self, fact: Fact, began_at: Position, at: Position) -> Conflict? {
  claim every other: Position { not @cites(other) or other == at or (old self).cites(other) }

  note = Note { fact, began_at, at }
  @notes.push(note)
  follow(edit @travel, note, @sends_events)
}

fn follow(edit travel: Travel, note: Note, sends_events: Bool) -> Conflict? {
  match note.fact {
    :command(goal, is_certain) => travel.command(goal, is_certain)
    :reading(place) => if not travel.observe(place, note.began_at) {
      return Conflict {
        reported: Places.at(place),
        expected: travel.readable_places(note.began_at),
      }
    }
    :event(place) => if not travel.announce(place, note.at) {
      return Conflict { reported: Places.at(place), expected: travel.current_places() }
    }
    :quiet => if not travel.settle(sends_events) {
      return Conflict { reported: travel.last_announced(), expected: travel.resting_places() }
    }
  }

  none
}

// The messages that show the conflict, which has to be the last note's.
pub fn Logbook.grounds(self, conflict: Conflict) -> List<Position> {
  claim every at in result { @cites(at) }

  shown = Set.of(@excerpt(conflict).map(note => note.began_at))
  @notes.filter(note => shown.has(note.began_at)).map(note => note.at)
}

fn Logbook.excerpt(self, conflict: Conflict) -> List<Note> {
  last = @notes.last() else panic("a conflict has a note")
  earlier = @notes[..@notes.size - 1]
  command = earlier.last_where(note => note.fact is :command(_, true)) else last
  sighting = earlier.last_where(note => note.fact is :reading(_) | :event(_)) else last
  plain =
    @notes.filter(note => [command, sighting, last].any(kept => kept.began_at == note.began_at))
  if @leads_to(plain, conflict) { plain } else { @notes }
}

// Whether a session with just these notes would have the same conflict, and none before it.
fn Logbook.leads_to(self, notes: [Note], conflict: Conflict) -> Bool {
  var travel = Travel.new(Places.of([@whole]))
  for index, note in notes {
    if follow(edit travel, note, @sends_events) is some(found) {
      return index == notes.size - 1 and found == conflict
    }
  }

  false
}
