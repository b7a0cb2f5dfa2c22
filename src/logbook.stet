// Keeps what a session says of a travelling variable, and picks the messages that show a conflict.
part proofs/logbook

import ./goals { Goal }
import ./scale { Places, Rank, Span }
import ./session { Position }
import ./travel { Travel }

pub type Fact = command(Goal, is_certain: Bool) | reading(Rank) | event(Rank) | quiet

// The device's latest word on the variable is none of the places where it could be.
pub data Conflict { reported: Places, expected: Places }

// A report shows a whole exchange or event, so the notes that began together stay together.
data Note {
  fact: Fact,
  began_at: Position,
  at: Position,
  leg: Int,  // how many commands there had been, or for an event, the fewest when it was sent
}

pub type Logbook {
  pub readonly whole: Span,
  sends_events: Bool,
  travel: Travel,
  notes: List<Note> = [],
  legs: Size = 0,  // how many of them are commands
}

pub fn Logbook.new(whole: Span, sends_events: Bool) -> Logbook {
  claim every at: Position { not result.cites(at) }

  Logbook { whole, sends_events, travel: Travel.new(Places.of([whole])) }
}

// The message at `at` says this. If it's a reply, its request is at `began_at`.
pub fn Logbook.enter(edit self, fact: Fact, began_at: Position, at: Position) -> Conflict? {
  claim every other: Position { not @cites(other) or other == at or (old self).cites(other) }
  claim if fact is :command(_, _) { result is none }

  if fact is :command(_, _) { @legs += 1 }
  var note = Note { fact, began_at, at, leg: @legs }
  conflict = follow(edit @travel, note, @sends_events)
  if fact is :event(_) { note.leg -= @travel.commands_since_event() }
  @notes.push(note)
  conflict
}

fn follow(edit travel: Travel, note: Note, sends_events: Bool) -> Conflict? {
  match note.fact {
    :command(goal, is_certain) => travel.command(goal, is_certain)
    :reading(place) => if not travel.observe(place, note.began_at) {
      return Conflict {
        reported: Places.at(place),
        expected: travel.readable_places(note.began_at),
      }
    }
    :event(place) => if not travel.announce(place, note.at) {
      return Conflict { reported: Places.at(place), expected: travel.current_places() }
    }
    :quiet => if not travel.settle(sends_events) {
      return Conflict { reported: travel.last_announced(), expected: travel.resting_places() }
    }
  }

  none
}

// The messages that show the conflict, which has to be the last note's.
pub fn Logbook.grounds(self, conflict: Conflict) -> List<Position> {
  claim every at in result { @cites(at) }

  @along_with(@excerpt(conflict)).map(note => note.at)
}

// Some notes that lead to the conflict by themselves. Each choice is tried before it's kept.
fn Logbook.excerpt(self, conflict: Conflict) -> List<Note> {
  last = @notes.last() else panic("a conflict has a note")
  command = @notes.last_where(note => note.fact is :command(_, true)) else last
  sighting =
    @notes[..@notes.size - 1].last_where(note => note.fact is :reading(_) | :event(_)) else last
  plain = @along_with([command, sighting, last])
  if @leads_to(plain, conflict) { return plain }

  @thinned(@latest_legs(conflict, [command, last]), conflict, [command, last])
}

// These notes and the others of their messages, in order.
fn Logbook.along_with(self, chosen: [Note]) -> List<Note> {
  claim every note in result { @cites(note.at) }

  shown = Set.of(chosen.map(note => note.began_at))
  @notes.filter(note => shown.has(note.began_at))
}

// Goes back over as many legs as it takes, and starts from the event or the reading before them.
fn Logbook.latest_legs(self, conflict: Conflict, pinned: [Note]) -> List<Note> {
  var first: Int = @legs
  while first > 0 {
    event = @notes.last_where(note => note.leg < first and note.fact is :event(_))
    reading = @notes.last_where(note => note.leg < first and note.fact is :reading(_))
    for start in [event, reading] {
      notes = @along_with(@notes.filter(note => note.leg >= first or start == note) + pinned)
      if @leads_to(notes, conflict) { return notes }
    }

    first -= @legs - first + 1
  }

  @notes
}

// How many notes may be replayed to thin an excerpt, which takes a few seconds. It's only reached
// if thousands are needed, and then some needless ones stay among them.
const thinning_effort = 50_000_000

// Leaves out ever shorter runs of messages, the oldest first, for as long as the conflict stays.
fn Logbook.thinned(self, take notes: List<Note>, conflict: Conflict, pinned: [Note]) -> List<Note> {
  var length = notes.size, effort = thinning_effort
  loop {
    before = notes.size
    length = max(min(length, before) / 2, 1)

    // A command can't go while a step of its way is still there.
    for is_command in [false, true] {
      spare = notes
        .filter(note => (note.fact is :command(_, _)) == is_command)
        .map(note => note.began_at)
        .filter(began_at => not pinned.any(note => note.began_at == began_at))
      for run in spare.chunks(length) {
        if effort < notes.size { return notes }
        effort -= notes.size
        dropped = Set.of(run)
        fewer = notes.filter(note => not dropped.has(note.began_at))
        if @leads_to(fewer, conflict) { notes = fewer }
      }
    }

    if length == 1 and notes.size == before { return notes }
  }
}

// Whether a session with just these notes would have the same conflict, and none before it.
fn Logbook.leads_to(self, notes: [Note], conflict: Conflict) -> Bool {
  var travel = Travel.new(Places.of([@whole]))
  for index, note in notes {
    if follow(edit travel, note, @sends_events) is some(found) {
      return index == notes.size - 1 and found == conflict
    }
  }

  false
}
