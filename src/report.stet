// Words the results for an engineer.
import printf
import ./contradiction { Alternatives, Breach, Contradiction }
import ./coverage { Coverage }
import ./replies/doubt { Undecided }
import ./session { Answer, Content, Field, Position, Session }
import ./values

pub fn passed(file: Str, recorded: Session) -> Text {
  answers = recorded.messages.filter_map(message => {
    :request(exchange) = message.content else return none
    exchange.answer
  })

  refused = answers.count(answer => answer is :refused(_)).with_commas()
  unanswered = answers.count(answer => answer is :missing).with_commas()
  requests = answers.size.with_noun("request", "requests")
  total = recorded.messages.size.with_noun("message", "messages")
  overdue = recorded.overdue_count()
  var outcomes = "{refused} refused, {unanswered} unanswered"
  if overdue > 0 {
    outcomes.add(", {overdue.with_noun("overdue reply", "overdue replies")}")
  }

  line("{file}: no contradiction in {total} ({requests}, {outcomes})")
}

pub fn contradicted(file: Str, recorded: Session, found: Contradiction) -> Text {
  var text =
    line("{file}:{recorded.message_at(found.at).line}: contradiction: {explain(found.breach)}")
  shown = with_whole_exchanges(recorded, found.evidence + [found.at])
  for at in shown {
    message = recorded.message_at(at)
    summary = summarize(message.content, shown)
    marker = if at == found.at { ">" } else { " " }
    text.add(line("  {marker} line {message.line}: {summary}"))
  }

  if found.left_out > 0 {
    commands = found.left_out.with_noun(
      "other refused or invalid command is",
      "other refused or invalid commands are",
    )
    text.add(line("    {commands} not shown"))
  }

  unchecked = recorded.messages.size - found.at - 1
  if unchecked > 0 {
    text.add(
      line("    {unchecked.with_noun("later message was", "later messages were")} not checked")
    )
  }

  text
}

pub fn undecided(file: Str, problem: Undecided) -> Text {
  reply = problem.last_doubtful_reply
  reason = if reply.content is :overdue(_) {
    "may be to another request with the same id"
  } else {
    "may be a late one to an earlier request"
  }

  "{file}:{problem.suspect.line}: can't tell whether this is a contradiction, since "
    + "the reply on line {reply.line} {reason}"
}

pub fn unexercised(device: Str, coverage: Coverage) -> Text {
  promises = coverage.unexercised()
  total = coverage.promise_count().with_noun("advertised behavior", "advertised behaviors")
  var text = line("{device}: {promises.size} of {total} never exercised")
  for promise in promises {
    text.add(line(match promise {
      :action(name) => "    action {name}"
      :value(variable, value) => "    value {variable}={values.shown(value)}"
      :event(variable) => "    event {variable}"
      :travel(variable, direction) => "    travel {variable} {direction.name}"
    }))
  }

  text
}

// Whatever a device sent, it can't start a line of its own or control the terminal.
fn line(text: Str) -> Text { printf.replace_control_chars(text) + "\n" }

// Adds each reply's request and each request's prompt reply, and puts them all in order.
fn with_whole_exchanges(recorded: Session, positions: [Position]) -> Set<Position> {
  var all: List<Position> = copy positions
  for at in positions {
    if recorded.message_at(at).content is :request(exchange)
        | :reply(exchange)
        | :overdue(exchange) {
      all.push(exchange.request_at)
      if exchange.fate is :answered(reply_at) { all.push(reply_at) }
    }
  }

  all.sort()
  Set.of(all)
}

fn explain(breach: Breach) -> Text {
  match breach {
    :accepted_invalid(reason) => "an invalid request was accepted: {reason}"
    :refused_valid(objection) =>
      "a valid request was refused with {objection.code} {objection.title}"
    :invalid_reply(reason) => "the reply isn't as advertised: {reason}"
    :invalid_event(reason) => "the event isn't as advertised: {reason}"
    :wrong_value(mismatch) => {
      (reported, expected) = (alternatives(mismatch.reported), alternatives(mismatch.expected))
      "{mismatch.variable.name} is reported as {reported}, but should be {expected}"
    }
    :missing_event(mismatch) => {
      change = "from {alternatives(mismatch.reported)} to {alternatives(mismatch.expected)}"
      "no event announced that {mismatch.variable.name} went {change}"
    }
  }
}

fn alternatives(side: Alternatives) -> Text {
  listed = side.stretches.map(stretch => {
    if stretch.first == stretch.last { return values.shown(stretch.first) }
    "between {stretch.first} and {stretch.last}"
  })

  listed.join(" or ")
}

fn summarize(content: Content, shown: Set<Position>) -> Text {
  match content {
    :request(exchange) => {
      outcome = match exchange.fate {
        :answered(_) => ""
        :answered_late(reply_at) => if shown.has(reply_at) { "" } else { ", answered late" }
        :never_answered => ", never answered"
      }

      "request {exchange.request.name}({list(exchange.request.fields)}){outcome}"
    }
    :reply(exchange) | :overdue(exchange) => summarize_answer(exchange.answer)
    :lost => panic("a lost reply supports nothing")
    :event(event) => "event {list(event.fields)}"
    :quiet => "quiet"
  }
}

fn summarize_answer(answer: Answer) -> Text {
  match answer {
    :accepted(response) => "reply {response.name}({list(response.fields)})"
    :refused(some(code)) => "refusal with error {values.shown(code)}"
    :refused(none) => "refusal"
    :missing => panic("a reply has an answer")
  }
}

fn list(fields: [Field]) -> Text {
  fields
    .map(field => "{field.name}={field.text.map(text => values.shown(text)) else "<…>"}")
    .join(", ")
}
