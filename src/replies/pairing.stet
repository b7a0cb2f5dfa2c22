// Works out which request each reply answers, and whether it could be another's.
import ../session { Answer, Call, Exchange, Message, Position }
import ../xml { Element }

// Which requests the next reply could be for.
pub type Waiting {
  elements: [Element],  // the session's messages as they were saved, which have the ids
  latest: Position? = none,
  from: Position = 0,  // no request before this is still waiting
  maybe_from: Position = 0,  // the same, if each reply in doubt was the earliest one's that it fits
  last_given_up: Map<Text, Position> = Map(),  // for each id, among those that the bench gave up on
}

pub fn Waiting.new(elements: [Element]) -> Waiting { Waiting { elements } }

// The bench sends the request at `at`, and so gives up on any that's still waiting.
pub fn Waiting.move_on(edit self, at: Position) {
  given_up = replace(edit @latest, at) else return
  request = element_at(@elements, given_up)

  // No reply can name a request that has two ids, but it may go unanswered.
  if (request.attribute("id") catch _ { none }) is some(id) { @last_given_up[id] = given_up }
}

// No request waits beyond the quiet spell at `at`.
pub fn Waiting.end(edit self, at: Position) {
  self = Waiting { elements: @elements, from: at, maybe_from: at }
}

// The latest request if the reply's id fits it, or else the earliest that's waiting with that id.
pub fn Waiting.request_for(self, reply: Element) -> Position {
  latest = @latest else fail reply.unreadable("no request is waiting for this reply")
  if @id_fits(reply, latest) { return latest }
  if @last_with_id_of(reply) is some(last) and last >= @from {
    for at in @from..latest {
      if element_at(@elements, at).name == "request" and @id_fits(reply, at) { return at }
    }
  }

  fail reply.unreadable("this reply's id isn't that of the latest request")
}

// Gives the reply, which follows the `earlier` messages, to the request at `request_at`. That ends
// its wait, and that of any request before it.
pub fn Waiting.pair(
  edit self,
  earlier: [Message],
  request_at: Position,
  reply: Element,
  take answer: Answer,
) -> Exchange {
  if request_at >= earlier.size { panic("a request comes before its reply") }
  :request(asked) = earlier[request_at].content else panic("only a request waits")
  is_overdue = @latest != request_at
  earliest = @earliest_fit(earlier[..request_at], reply, answer) else request_at

  // An overdue reply is a later request's if that has the same id, and this one's was lost.
  is_id_reused = is_overdue and @last_with_id_of(reply) != request_at

  @from = request_at + 1
  @maybe_from = earliest + 1
  if not is_overdue { @latest = none }
  Exchange {
    request: asked.request,
    answer,
    request_at,
    fate: if is_overdue { :answered_late(earlier.size) } else { :answered(earlier.size) },
    is_in_doubt: earliest < request_at or is_id_reused,
  }
}

// Replies keep their order, so the earliest request that this one fits rules out the least.
fn Waiting.earliest_fit(self, earlier: [Message], reply: Element, answer: Answer) -> Position? {
  for at in @maybe_from..earlier.size {
    :request(other) = earlier[at].content else continue
    if name_fits(answer, other.request) and @id_fits(reply, at) { return at }
  }

  none
}

// A fault doesn't say which action it's about.
fn name_fits(answer: Answer, request: Call) -> Bool {
  :accepted(response) = answer else return true
  response.name.strip_suffix("Response") == request.name
}

fn Waiting.id_fits(self, reply: Element, request_at: Position) -> Bool {
  id = reply.attribute("id") else return true
  element_at(@elements, request_at).attribute("id") == id
}

fn Waiting.last_with_id_of(self, reply: Element) -> Position? {
  try @last_given_up.get(try reply.attribute("id"))
}

fn element_at(elements: [Element], at: Position) -> read Element {
  elements.get(at) else panic("a position is one of its session's")
}
