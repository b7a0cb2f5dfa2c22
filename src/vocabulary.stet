// Knows which names and text a description can have, and where. Passing over a slip would hold the
// device to promises that it never made, or let it off those that it did.
import ./xml { Element }

// Fails at the first name in or below the element that's neither known there nor to be passed over.
pub fn refuse_unknown_names(element: Element) {
  for attribute in element.attributes {
    if has_attribute(element.name, attribute.name) { continue }
    is_passed_over = attribute.name is "configId" | "multicast" | "type"
      or is_extension(attribute.name, attribute.is_foreign)
    if not is_passed_over or element.name == "effect" {
      fail element.unreadable("<{element.name}> can't have the attribute {attribute.name}")
    }
  }

  // Whatever a stop holds is refused as it's read, when the message can name its variable.
  if element.name == "stop" { return }

  for child in element.children {
    if has_child(element.name, child.name) {
      refuse_unknown_names(child)
      continue
    }

    // An effect list is ours and not UPnP's, so nothing else has a reason to be in one.
    is_passed_over = child.name is "specVersion" | "defaultValue" | "retval" | "Optional"
      or is_extension(child.name, child.is_foreign)
    if not is_passed_over or element.name is "effectList" | "effect" | "variable" | "value" {
      fail child.unreadable("<{element.name}> can't hold <{child.name}>")
    }
  }
}

// Fails at the first known element that has text, and isn't meant to.
pub fn refuse_stray_text(element: Element) {
  if not has_text(element.name) { element.refuse_text() }
  for child in element.children {
    if has_child(element.name, child.name) { refuse_stray_text(child) }
  }
}

fn has_text(element: Str) -> Bool {
  element is "name" | "direction" | "relatedStateVariable" | "variable" | "value"
    or element is "dataType" | "minimum" | "maximum" | "step" | "allowedValue"
}

fn has_attribute(element: Str, attribute: Str) -> Bool {
  element == "stateVariable" and attribute is "sendEvents" | "changesOnItsOwn" | "travels"
}

fn has_child(parent: Str, child: Str) -> Bool {
  match parent {
    "scpd" => child is "actionList" | "serviceStateTable"
    "actionList" => child == "action"
    "action" => child is "name" | "argumentList" | "effectList"
    "argumentList" => child == "argument"
    "argument" => child is "name" | "direction" | "relatedStateVariable"
    "effectList" => child == "effect"
    "effect" => child is "variable" | "value" | "stop"
    "serviceStateTable" => child == "stateVariable"
    "stateVariable" => child is "name" | "dataType" | "allowedValueRange" | "allowedValueList"
    "allowedValueRange" => child is "minimum" | "maximum" | "step"
    "allowedValueList" => child == "allowedValue"
    else => false
  }
}

fn is_extension(name: Str, is_foreign: Bool) -> Bool { name.starts_with("X_") or is_foreign }
