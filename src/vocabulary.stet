// Says what each element of a description may hold. Passing over a slip would hold the device to
// promises that it never made, or let it off those that it did.
//
// Only a description's first refusal is reported, and they're looked for in three rounds:
//
// 1. Unknown names, anywhere in the file.
// 2. Whatever is wrong with each variable and then each action, as description.stet reads it.
// 3. Stray text, anywhere in the file. It's last, since any other refusal says more.
import ./xml { Attribute, Element, Unreadable }

// Round 1. Fails at the first name in or below the element that has no place there.
pub fn refuse_unknown_names(element: Element) {
  for attribute in element.attributes {
    if not allows_attribute(element.name, attribute) {
      fail element.unreadable("<{element.name}> can't have the attribute {attribute.name}")
    }
  }

  for child in element.children {
    match standing(element.name, child) {
      :known => refuse_unknown_names(child)
      :unknown => fail misplaced(element, child)
      :passed_over | :refused_when_read => {}
    }
  }
}

// Round 2, for an effect list, an effect or a stop that's about to be read. Fails if it holds
// anything that would be dropped, which may be the very change that it was meant to declare.
pub fn refuse_unread_content(element: Element) {
  for child in element.children {
    if standing(element.name, child) is :refused_when_read { fail misplaced(element, child) }
  }

  refuse_own_text(element)
}

// Round 3. Fails at the first known element that has text, and isn't meant to.
pub fn refuse_stray_text(element: Element) {
  refuse_own_text(element)
  for child in element.children {
    if standing(element.name, child) is :known { refuse_stray_text(child) }
  }
}

fn misplaced(parent: Element, child: Element) -> Unreadable {
  child.unreadable("<{parent.name}> can't hold <{child.name}>")
}

fn refuse_own_text(element: Element) {
  if not element.text.is_empty() and objection_to_text(element.name) is some(objection) {
    fail element.unreadable("<{element.name}> {objection}")
  }
}

// There's none for an element that's meant to hold text.
table objection_to_text(element: Str) -> Str? {
  "name" or "direction" or "dataType"  => none
  "relatedStateVariable" or "variable" => none
  "value" or "allowedValue"            => none
  "minimum" or "maximum" or "step"     => none
  "effectList"                         => "can only hold <effect>s"
  "effect"                             => "can only hold a <variable> and a <value>"
  "stop"                               => "has to be empty"
  else                                 => "can't hold text"
}

fn allows_attribute(element: Str, attribute: Attribute) -> Bool {
  if element == "effect" { return false }
  element == "stateVariable" and attribute.name is "sendEvents" | "changesOnItsOwn" | "travels"
    or attribute.name is "configId" | "multicast" | "type"
    or is_extension(attribute.name, attribute.is_foreign)
}

// What a child is to its parent.
type Standing = known | passed_over | unknown | refused_when_read

fn standing(parent: Str, child: Element) -> Standing {
  if has_child(parent, child.name) { return :known }
  match parent {
    // By then the refusal can name the stop's variable.
    "stop" => :refused_when_read
    // An effect list is ours and not UPnP's, so nothing else has a reason to be in one.
    "effectList" | "effect" | "variable" | "value" => :unknown
    _ if child.name is "specVersion" | "defaultValue" | "retval" | "Optional" => :passed_over
    _ if is_extension(child.name, child.is_foreign) => :passed_over
    else => :unknown
  }
}

fn has_child(parent: Str, child: Str) -> Bool {
  match parent {
    "scpd" => child is "actionList" | "serviceStateTable"
    "actionList" => child == "action"
    "action" => child is "name" | "argumentList" | "effectList"
    "argumentList" => child == "argument"
    "argument" => child is "name" | "direction" | "relatedStateVariable"
    "effectList" => child == "effect"
    "effect" => child is "variable" | "value" | "stop"
    "serviceStateTable" => child == "stateVariable"
    "stateVariable" => child is "name" | "dataType" | "allowedValueRange" | "allowedValueList"
    "allowedValueRange" => child is "minimum" | "maximum" | "step"
    "allowedValueList" => child == "allowedValue"
    else => false
  }
}

fn is_extension(name: Str, is_foreign: Bool) -> Bool { name.starts_with("X_") or is_foreign }
