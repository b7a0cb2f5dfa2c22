// Reads what one request, reply or event says, from inside any wrappers that it was saved with.
import ./description { Description }
import ./session { Answer, Call, Event, Field }
import ./xml { Element }

pub fn read_request(message: Element, device: Description) -> Call {
  // An argument holds no elements, so a <Body> that does is an envelope's.
  call = only_child(without_envelopes(message, envelope => {
    device.actions.has(envelope.name)
      and envelope.children.all(child => child.name != "Body" or child.children.is_empty())
  }))

  if not device.actions.has(call.name) { refuse_loose_body(call) }
  read_call(call)
}

pub fn read_answer(message: Element) -> Answer {
  element = only_child(without_envelopes(message, _ => false))
  if element.name is "Fault" | "UPnPError" { return :refused(error_code(element)) }
  if element.name.ends_with("Response") { return :accepted(read_call(element)) }
  fail element.unreadable("<{element.name}> is neither a response nor a fault")
}

pub fn read_event(message: Element, device: Description) -> Event {
  element = without_envelopes(message, envelope => {
    device.variables.has(envelope.name) and envelope.children.all(child => child.name != "Body")
  })

  if not element.children.any(child => child.name == "propertyset") {
    for child in element.children {
      if device.variables.has(child.name) { continue }
      refuse_loose_body(child)
      if child.name == "property" {
        fail child.unreadable("<property> has to be in a <propertyset>")
      }
    }

    return Event { fields: read_fields(element) }
  }

  properties = only_child(element)
  properties.refuse_text()
  var fields = List<Field>()
  for property in properties.children {
    if property.name != "property" { fail property.unreadable("expected a <property>") }
    fields.append(read_fields(property))
  }

  Event { fields }
}

// Returns the element that holds what a message says: itself, or the body of its SOAP envelope.
fn without_envelopes(message: Element, is_advertised: fn(Element) -> Bool) -> read Element {
  if not message.children.any(child => child.name == "Envelope" and not is_advertised(child)) {
    return message
  }

  without_envelopes(only_child(message).child("Body"), is_advertised)
}

fn refuse_loose_body(element: Element) {
  if element.name == "Body" { fail element.unreadable("<Body> has to be in an <Envelope>") }
}

fn only_child(parent: Element) -> read Element {
  parent.refuse_text()
  if parent.children.size != 1 {
    fail parent.unreadable("<{parent.name}> has to hold one element")
  }

  parent.children[0]
}

fn error_code(element: Element) -> Text? {
  if element.name == "errorCode" { return element.text }
  for child in element.children {
    if error_code(child) is some(code) { return code }
  }

  none
}

fn read_call(element: Element) -> Call { Call { name: element.name, fields: read_fields(element) } }

fn read_fields(parent: Element) -> List<Field> {
  parent.refuse_text()
  parent.children.map(child => Field {
    name: child.name,
    text: if child.children.is_empty() { child.text } else { none },
    is_padded: child.is_padded,
  })
}
