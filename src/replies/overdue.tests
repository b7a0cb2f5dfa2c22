// Holds sessions with overdue replies to the slow models, and to a simulated shutter.
import random
import ../model { Moves, Step, Steps }
import ../samples { read_description, session_of, with_id, with_ids }
import ../travel_model { Level, Order }

// The order in which a bench might see these lines if the device is slow. A reply that's held up
// comes after the next request, but before any later reply or quiet spell. Unless `is_exact`, it
// may also fall behind events that are ahead of that request, and be blamed in their place.
fn delayed(lines: [Text], seed: u64, is_exact: Bool = false) -> List<Int> {
  var rng = random.new(seed), seen = List<Int>(), held = Deque<Int>()
  for at, line in lines {
    next = lines[at + 1..].first_where(later => is_exact or not later.starts_with("<event"))
    if line.starts_with("<reply") and next?.starts_with("<request") == true and rng.below(4) > 0 {
      held.push_back(at)
      continue
    }

    must_come = line.starts_with("<reply") or line == samples.quiet
    while held.first() is some(late)
        and (must_come
          or seen.any(other => other > late and lines[other].starts_with("<request"))
            and rng.below(3) == 0) {
      seen.push(late)
      _ = held.pop_front()
    }

    seen.push(at)
  }

  for late in held { seen.push(late) }
  seen
}

// The step and the message in it that the model objects to.
fn objection(steps: [Step]) -> (Int, Int)? {
  var offset = try model.first_objection(steps)
  for index, step in steps {
    if offset < step.xml().size { return (index, offset) }
    offset -= step.xml().size
  }

  panic("an objection is to one of the messages")
}

// The step as far as an event can tell, if its reply isn't examined.
fn unexamined(step: Step) -> Step {
  match step {
    :command(command, :accepted(_), meanwhile) => :command(command, :unanswered, meanwhile)
    :command(command, :called_invalid, meanwhile) => :command(command, :refused, meanwhile)
    else => step
  }
}

fn compare(steps: [Step], seed: u64) {
  lines = with_ids(model.as_xml(steps))
  device = read_description(model.blind_xml())
  loosely = verdict(device, session_of(delayed(lines, seed).map(at => lines[at])))
  expect (loosely is none) == (objection(steps) is none)

  seen = delayed(lines, seed, is_exact: true)
  found = verdict(device, session_of(seen.map(at => lines[at])))
  first = objection(steps) else {
    expect found is none
    return
  }

  // If the model objects to a reply that was held up, a wrong event may have overtaken it.
  later = objection(steps[..first.0] + steps[first.0..].map(step => unexamined(step)))
  positions = [some(first), later].filter_map(wrong => {
    (index, offset) = try wrong
    seen.find(model.as_xml(steps[..index]).size + offset)
  })

  expect found?.at == positions.min()
}

test "a blind is blamed just as the model blames it, whichever replies are overdue" (
  good: Steps,
  rest: Steps,
  seed: u64,
) {
  honest = model.honest(good)
  compare(honest, seed)
  compare(honest + rest, seed)
}

test "a blind's position alone is blamed as the model blames it, whichever replies are overdue" (
  good: Moves,
  rest: Moves,
  seed: u64,
) {
  honest = model.honest(good.map(move => move.step()))
  compare(honest, seed)
  compare(honest + rest.map(move => move.step()), seed)
}

test "a session with overdue replies passes just when some travel explains it" (seed: u64) {
  set_time_limit(120s)
  device = read_description(travel_model.description_xml(true))
  var bench = travel_model.Bench.new(seed)
  honest = bench.honest(Int(seed % 20), true)
  for _ in 0..4 {
    sent = honest + bench.step() + bench.step()
    lines = with_ids(travel_model.as_xml(sent))
    found = verdict(device, session_of(delayed(lines, seed).map(at => lines[at])))
    expect (found is none) == travel_model.explains(sent, true)
  }
}

// An honest shutter, and all that's on its way to it or from it. Unlike the model's, it may start
// on a request long after the bench has sent the next.
type Rig {
  rng: random.Rng,
  level: Level = 0,
  goal: Level = 0,
  requests: Deque<(Int, travel_model.Exchange)> = Deque(),
  replies: Deque<Text> = Deque(),
  events: Deque<Text> = Deque(),
  saved: List<Text> = [],
}

fn xml(message: travel_model.Message) -> Text { travel_model.as_xml([message])[0] }

fn Rig.send(edit self) {
  level: Level = @rng.below(travel_model.top + 1)
  orders: List<Order> = [:set(level), :set(level), :stop, :move_by, :query]
  asked = travel_model.Exchange { order: orders[@rng.below(orders.size)], output: level }
  if @rng.below(8) > 0 { @requests.push_back((@saved.size, asked)) }
  @saved.push(with_id(@saved.size, xml(:request(asked))))
}

fn Rig.serve(edit self) {
  (id, asked) = @requests.pop_front() else return
  outcome: travel_model.Outcome = if @rng.below(4) == 0 { :refused } else { :accepted }
  if outcome is :accepted {
    @goal = match asked.order {
      :set(level) => level
      :stop => @level
      :move_by => @rng.below(travel_model.top + 1)
      :query => @goal
    }
  }

  answer = travel_model.Exchange { ..asked, outcome, output: @level }
  if @rng.below(8) > 0 { @replies.push_back(with_id(id, xml(:reply(answer)))) }
}

fn Rig.settle(edit self) {
  while not @requests.is_empty() { @serve() }
  @level = @goal
  while @replies.pop_front() is some(line) { @saved.push(line) }
  while @events.pop_front() is some(line) { @saved.push(line) }
  @saved.append([xml(:event(@level)), samples.quiet])
}

fn Rig.step(edit self) {
  match @rng.below(40) {
    0..=5 => @send()
    6..=12 => @serve()
    13..=20 => @level += (@goal - @level).sign()
    21..=25 => @events.push_back(xml(:event(@level)))
    26..=32 => if @events.pop_front() is some(line) { @saved.push(line) }
    33..=38 => if @replies.pop_front() is some(line) { @saved.push(line) }
    else => @settle()
  }
}

test "a shutter that falls behind the bench is never blamed" (seed: u64) {
  var rig = Rig { rng: random.new(seed) }
  for _ in 0..400 { rig.step() }
  recorded = session_of(rig.saved)
  expect verdict(read_description(travel_model.description_xml(true)), recorded) is none
}
