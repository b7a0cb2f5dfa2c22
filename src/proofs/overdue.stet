// Defines the terms that the claims in replies/overdue.stet use. It isn't a part of that module,
// since a part can't be outside its module's folder.
import ../checker
import ../contradiction { Contradiction }
import ../description { Description }
import ../session { Message }

// Whether the verdict keeps these rules, however overdue a reply is. A proper refusal isn't blamed,
// a variable that changes on its own isn't held to a value, and no message that breaks the
// description passes.
pub spec fn is_fair(device: Description, saved: [Message], verdict: Contradiction?) -> Bool {
  found = verdict else return every message in saved {
    not checker.breaks_description(device, as_prompt(message))
  }

  found.at < saved.size
    and saved[found.at].content is not :request(_)
    and not checker.is_proper_refusal(device, as_prompt(saved[found.at]))
    and not contradiction.holds_free_variable(found.breach)
}

spec fn as_prompt(message: Message) -> Message {
  :overdue(exchange) = message.content else return message
  Message { line: message.line, content: :reply(exchange) }
}

pub spec fn are_same_but_requests(saved: [Message], others: [Message]) -> Bool {
  others.size == saved.size and every at, message in saved {
    identical(others[at], message)
      or others[at].content is :request(_) and message.content is :request(_)
  }
}

pub spec fn says_the_same(moved: Message, saved: Message) -> Bool {
  :reply(exchange) = as_prompt(saved).content else return identical(moved.content, saved.content)
  moved.content is :reply(other)
    and identical(other.request, exchange.request)
    and identical(other.answer, exchange.answer)
}
