// Tracks where a variable that takes time to arrive could be.
//
// Between two places where it was seen, it can do no better than to go straight there on the first
// command that lets it, and then pause, since that leaves every later command open. So all that's
// left to guess is where its late events fall among its readings.
import ./goals { Goal, Goals }
import ./scale { Direction, Places, Rank, Span }
import ./session { Position }

// The variable is at a place, and may go on under any command from these on.
data Course {
  place: Rank?,  // none if it's wherever it last rested
  up: Size,
  down: Size,
  stop: Size,  // a stop before this one can't have held it
}

const at_rest = Course { place: none, up: 0, down: 0, stop: 0 }

fn Course.first(self, direction: Direction) -> Size {
  if direction is :up { @up } else { @down }
}

// Rules out the commands before one that's known to have taken hold.
fn Course.since(self, certain: Size) -> Course {
  Course {
    place: @place,
    up: max(@up, certain),
    down: max(@down, certain),
    stop: max(@stop, certain),
  }
}

// Joins two courses from the same place.
fn either(one: Course?, other: Course?) -> Course? {
  (some(a), some(b)) = (one, other) else return one else other
  Course {
    place: a.place,
    up: min(a.up, b.up),
    down: min(a.down, b.down),
    stop: min(a.stop, b.stop),
  }
}

// Readings cut time into periods, and reading n ends period n. The last period is the present.
type Period = Size

data Reading {
  place: Rank,
  given: Size,         // how many goals there had been
  certain: Size,       // the latest of them that's known to have taken hold
  same_since: Period,  // the first of the readings in a row that had this place
}

// How the variable can go on in a period, with all of its events so far behind it.
data Courses {
  from_reading: Course? = none,  // if they were all sent before the period
  from_event: Course? = none,    // if the last was sent in it
}

fn Courses.all(self) -> List<Course> { [@from_reading, @from_event].filter_map(course => course) }

// When the last event may have been sent.
data Source { period: Period, course: Course }

data Arrival { at: Position, place: Rank, before: Courses }

// Everything here is since the variable was last known to be at rest.
pub type Travel {
  rested: Places,
  goals: Goals,
  certain: Size = 0,
  readings: List<Reading> = [],
  sources: List<Source> = [Source { period: 0, course: at_rest }],  // in order of time
  from_reading: Course? = none,  // the present period's
  arrivals: List<Arrival> = [],  // the events since the latest command or reading
}

// Being at rest is the same as having just been stopped.
pub fn Travel.new(take rested: Places) -> Travel {
  var goals = Goals.new()
  goals.push(:stop)
  Travel { rested, goals }
}

// A command took hold, or if it isn't certain, may have.
pub fn Travel.command(edit self, goal: Goal, is_certain: Bool) {
  if is_certain { @certain = @goals.count() }
  @goals.push(goal)
  @arrivals.clear()
}

fn Travel.earliest_source(self) -> Source {
  @sources.first() else panic("an event that was accepted has a source")
}

fn Travel.last_event(self) -> Rank? { @earliest_source().course.place }

// The most commands that may have taken hold since the last event was sent.
pub fn Travel.commands_since_event(self) -> Size {
  course = @earliest_source().course
  Size.of(@goals.count() - 1 - min(course.up, course.down)) else panic("some command is in force")
}

fn Travel.present(self) -> Courses {
  var courses = Courses { from_reading: @from_reading }
  if @sources.last() is some(source) and source.period == @readings.size {
    courses.from_event = source.course
  }

  courses
}

// How many goals had been given by the end of the period.
fn Travel.given_by(self, period: Period) -> Size {
  @readings.get(period)?.given else @goals.count()
}

fn Travel.extent(self, course: Course) -> Span {
  if course.place is some(place) { return Span.at(place) }
  @rested.extent() else panic("the variable rested somewhere")
}

// What's left open once the variable has got to the place. Returns none if it can't in this period.
fn Travel.reach(self, courses: Courses, place: Rank, period: Period) -> Course? {
  var reached: Course? = none
  for open in [courses.from_reading, courses.from_event] {
    course = open else continue
    is_there = if course.place is some(here) { here == place } else { @rested.has(place) }
    if is_there { reached = either(reached, Course { ..course, place }) }
    for direction in Direction.all {
      reached = either(reached, @move(course, direction, place, period))
    }
  }

  reached
}

fn Travel.move(self, course: Course, direction: Direction, place: Rank, period: Period) -> Course? {
  from = @extent(course)
  if not direction.leads(from.low, place) and not direction.leads(from.high, place) { return none }
  used = try @goals.first_reaching(course.first(direction), place, direction)
  if used >= @given_by(period) { return none }

  // The move is in this period, so no command from before the period can have replaced that one.
  later = max(used + 1, if period == 0 { 0 } else { @given_by(period - 1) })
  match direction {
    :up => Course { place, up: used, down: later, stop: later }
    :down => Course { place, up: later, down: used, stop: later }
  }
}

// What's left open after the reading that ends the period.
fn Travel.pass(self, courses: Courses, reading: Reading, period: Period) -> Course? {
  @reach(courses, reading.place, period)?.since(reading.certain)
}

// The period as a source, unless the variable can get there just as well from an earlier one. The
// next event has to be followed as far as the last source, so a needless one can cost a long walk.
fn Travel.source(self, courses: Courses, period: Period) -> Source? {
  course = try courses.from_event
  place = course.place else panic("an event has a place")
  if course == @reach(Courses { from_reading: courses.from_reading }, place, period) { return none }
  Source { period, course }
}

// The reply to the request at `asked_at` has this place. Returns false if it can't have.
pub fn Travel.observe(edit self, place: Rank, asked_at: Position) -> Bool {
  claim result or identical(self, old self)

  period = @readings.size
  same_since = if @readings.last() is some(last) and last.place == place {
    last.same_since
  } else {
    period
  }

  reading = Reading { place, given: @goals.count(), certain: @certain, same_since }

  // An event that came ahead of the reply may still have been sent after the reading.
  var next = Courses {}
  for arrival in @arrivals_since(asked_at) {
    next.from_reading = @pass(arrival.before, reading, period)
    next.from_event = @reach(next, arrival.place, period + 1)
  }

  present = @present()
  next.from_reading = @pass(present, reading, period)
  if next == (Courses {}) { return false }

  if next.from_reading is none { @sources.clear() }
  if @source(next, period + 1) is some(source) { @sources.push(source) }
  @from_reading = next.from_reading
  @readings.push(reading)
  @arrivals.clear()
  true
}

fn Travel.arrivals_since(self, at: Position) -> [Arrival] {
  @arrivals[@arrivals.partition_point(arrival => arrival.at < at)..]
}

// An event has this place. Returns false if the variable can't have been there since the last one.
pub fn Travel.announce(edit self, place: Rank, at: Position) -> Bool {
  claim result or identical(self, old self)

  if @last_event() == place { return true }

  // Goes through the periods, with the course into each if the event is yet to be sent, and if it
  // has been. Once those agree, the event makes no difference to the rest.
  var unsent: Course? = none, sent: Course? = none
  var period = @earliest_source().period, left = @sources[..], sources = List<Source>()
  loop {
    var courses = Courses { from_reading: unsent }
    if left.first() is some(source) and source.period == period {
      courses.from_event = source.course
      left = left[1..]
    }

    once_sent = Courses { from_reading: sent, from_event: @reach(courses, place, period) }
    if @source(once_sent, period) is some(source) { sources.push(source) }

    reading = @readings.get(period) else break
    unsent = @pass(courses, reading, period)
    sent = @pass(once_sent, reading, period)
    course = sent else {
      sources.clear()
      period += 1
      continue
    }

    if sent == unsent and left.is_empty() {
      sent = @from_reading
      break
    }

    period = @next_to_try(reading, course, place)
    if left.first() is some(source) { period = min(period, source.period) }

    // Any readings on the way have the same place, so they only rule out replaced commands.
    skipped = @readings.get(period - 1) else panic("a later period follows a reading")
    unsent = unsent?.since(skipped.certain)
    sent = course.since(skipped.certain)
  }

  if sources.is_empty() { return false }
  @arrivals.push(Arrival { at, place, before: @present() })
  @sources = sources
  @from_reading = sent
  true
}

// The next period in which to try an event that can already have been `sent` before this reading.
//
// Between two readings of the same place, the event takes a trip out and back. Only the first
// command back that `sent` leaves open has to be tried. A later trip either goes out on an earlier
// command, and could have been made then, or on one that's open to `sent` as well.
fn Travel.next_to_try(self, reading: Reading, sent: Course, place: Rank) -> Period {
  after_repeats = @readings.partition_point(other => other.same_since <= reading.same_since)
  (out, back): (Direction, Direction) = if place > reading.place {
    (:up, :down)
  } else {
    (:down, :up)
  }

  start = max(sent.first(out), @given_by(reading.same_since))
  command = @goals.first_reaching(start, reading.place, back) else return after_repeats
  if command < reading.given { return after_repeats }
  min(after_repeats, @readings.partition_point(other => other.given <= command))
}

// All movement has ended, and no event is on its way. Returns false if one is missing.
pub fn Travel.settle(edit self, sends_events: Bool) -> Bool {
  claim result or identical(self, old self)

  rested = if sends_events {
    Places.of(@announcements()
      .flat_map(((announced, courses)) => { announced.intersection(@ends(courses)).spans }))
  } else {
    @resting_places()
  }

  if rested.is_empty() { return false }
  self = Travel.new(rested)
  true
}

// What may have been announced last, each with how the variable can then go on. Until there's been
// an event, that's where it rested, and it only matters which side of the first reading that was.
fn Travel.announcements(self) -> List<(Places, Courses)> {
  if @last_event() is some(place) { return [(Places.at(place), @present())] }
  first = @readings.first()?.place else return [(@rested, @present())]
  all = @extent(at_rest)
  sides = [Span { low: all.low, high: first }, Span.at(first), Span { low: first, high: all.high }]
  sides.filter_map(side => {
    starts = Places.of([side]).intersection(@rested)
    ends = try starts.extent()
    var course = Course { ..at_rest, place: if ends.low < first { ends.low } else { ends.high } }
    for period, reading in @readings {
      course = try @pass(Courses { from_reading: course }, reading, period)
    }

    (starts, Courses { from_reading: course })
  })
}

// Where the variable may come to rest on these courses.
fn Travel.ends(self, courses: Courses) -> Places {
  var spans = List<Span>()
  for course in courses.all() {
    from = @extent(course)
    var last_stop: Size? = none
    for index in @certain..@goals.count() {
      match @goals.at(index) {
        :within(goal) => {
          if index >= course.up { spans.push(Span { ..goal, low: max(goal.low, from.low) }) }
          if index >= course.down { spans.push(Span { ..goal, high: min(goal.high, from.high) }) }
        }
        :stop => if index >= course.stop { last_stop = index }
      }
    }

    if last_stop is some(index) { spans.append(@covered(course, index)) }
  }

  Places.of(spans)
}

// Where the variable may have got to on this course, by the time that a command took hold.
fn Travel.covered(self, course: Course, command: Size) -> List<Span> {
  from = @extent(course)
  var spans: List<Span> = if course.place is none { copy @rested.spans } else { [from] }
  if @readings.last() is some(reading) and command < reading.given { return spans }

  for index in min(course.up, course.down)..command {
    :within(goal) = @goals.at(index) else continue
    if index >= course.up { spans.push(Span { low: from.low, high: goal.high }) }
    if index >= course.down { spans.push(Span { low: goal.low, high: from.high }) }
  }

  spans
}

pub fn Travel.last_announced(self) -> Places {
  Places.of(@announcements().flat_map(((announced, _)) => announced.spans))
}

pub fn Travel.resting_places(self) -> Places { @ends(@present()) }

// Where the variable could be by now.
pub fn Travel.current_places(self) -> Places {
  Places.of(@present().all().flat_map(course => @covered(course, @goals.count())))
}

// What the reply to the request at `asked_at` could have. That includes where the variable was
// before the events that came ahead of the reply, if one command could take it through them all.
pub fn Travel.readable_places(self, asked_at: Position) -> Places {
  var spans = @current_places().spans
  arrivals = @arrivals_since(asked_at)
  for direction in Direction.all {
    var next = arrivals.last()?.place else break
    used = @last_reaching(next, direction) else continue
    for arrival in reverse arrivals {
      if direction.leads(next, arrival.place) { break }
      next = arrival.place
      for course in arrival.before.all() {
        if used < course.first(direction) { continue }
        earlier = Places.of(@covered(course, used)).extent() else panic("a course has a place")
        spans.push(match direction {
          :up => Span { low: earlier.low, high: next }
          :down => Span { low: next, high: earlier.high }
        })
      }
    }
  }

  Places.of(spans)
}

// The latest command that may still hold, and may take the variable as far as the place.
fn Travel.last_reaching(self, place: Rank, direction: Direction) -> Size? {
  var found = try @goals.first_reaching(@certain, place, direction)
  while @goals.first_reaching(found + 1, place, direction) is some(later) { found = later }
  found
}
