import ./shutter { Bench, Message }

const whole = Span { low: 0, high: shutter.top }

// Returns false if the travel takes one of the messages for a contradiction.
fn Travel.follow(edit self, messages: [Message], start: Position) -> Bool {
  for offset, message in messages {
    match message {
      :request(exchange) if exchange.outcome is not :refused => {
        goal: Goal = match exchange.order {
          :set(level) => :within(Span.at(level))
          :stop => :stop
          :move_by => :within(whole)
          :query => continue
        }

        @command(goal, exchange.outcome is :accepted)
      }
      :reply(exchange)
        if exchange.outcome is :accepted and exchange.output is some(level) => if not @observe(
          level, start,
        ) {
          return false
        }
      :event(level) => if not @announce(level, start + offset) { return false }
      :request(_) | :reply(_) | :quiet => {}
    }
  }

  true
}

test "a step is accepted just when some travel explains it" (seed: u64) {
  var bench = Bench.new(seed), travel = Travel.new(Places.of([whole])), session = List<Message>()
  for _ in 0..60 {
    step = bench.step()
    if step == [:quiet] { continue }
    var next = copy travel
    is_honest = shutter.explains(session + step, true)
    expect next.follow(step, session.size) == is_honest
    if not is_honest { continue }
    travel = next
    session.append(step)
  }
}
