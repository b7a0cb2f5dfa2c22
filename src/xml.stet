// Reads XML with Go's encoding/xml. xml.go answers the port.

pub type Line = Int where it >= 1

// Names are local: a namespace prefix is left out.
pub data Element {
  name: Text,
  is_foreign: Bool,  // whether the name is in a namespace, and that isn't the root's
  line: Line,
  attributes: List<Attribute>,
  text: Text,       // the text that's directly inside it, without the white space at either end
  is_padded: Bool,  // whether there was any such white space
  children: List<Element>,
}

pub data Attribute { name: Text, is_foreign: Bool = false, value: Text }

// Something in a file that keeps it from being understood.
pub data Unreadable { line: Line, reason: Text }

pub port Xml {
  // Returns the document's root element.
  parse(document: [u8]) readonly -> Element fails Unreadable
}

// It fails if several have this name under different prefixes, since either might be meant.
pub fn Element.attribute(self, name: Str) -> Str? {
  claim if succeeds {
    every attribute in @attributes { attribute.name != name or result == attribute.value }
  }

  at = try @attributes.find_where(attribute => attribute.name == name)
  if @attributes[at + 1..].any(attribute => attribute.name == name) {
    fail @unreadable("<{@name}> has more than one {name}")
  }

  @attributes[at].value
}

// Returns the child with this name. It fails if there are several, since either might be meant.
pub fn Element.optional_child(self, name: Str) -> read Element? {
  at = try @children.find_where(child => child.name == name)
  if @children[at + 1..].first_where(child => child.name == name) is some(second) {
    fail second.unreadable("<{@name}> has more than one <{name}>")
  }

  @children[at]
}

pub fn Element.child(self, name: Str) -> read Element {
  @optional_child(name) else fail @unreadable("<{@name}> has no <{name}>")
}

// Passing over text could hide a promise that lost its tags, or a message saved as escaped XML.
pub fn Element.refuse_text(self) {
  if not @text.is_empty() { fail @unreadable("<{@name}> can't hold text") }
}

pub fn Element.unreadable(self, reason: Str) -> Unreadable { Unreadable { line: @line, reason } }
