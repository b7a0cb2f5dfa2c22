// Reads what a device advertises: a UPnP service description, with `changesOnItsOwn`, `travels` and
// <effectList> added. A name that's read here also has to be listed in vocabulary.stet.
import ./numbers { Number }
import ./values { Bounds, DataType, Domain, Range, Steps, Value }
import ./vocabulary
import ./xml { Element, Unreadable }

pub data Description { variables: Map<Text, Frozen<Variable>>, actions: Map<Text, Action> }

pub data Variable {
  name: Text,
  domain: Domain,
  sends_events: Bool,
  changes_on_its_own: Bool,
  travels: Bool,  // whether it takes time to arrive, so that a command only gives it a goal
}

pub data Action {
  name: Text,
  inputs: List<Argument>,
  outputs: List<Argument>,
  effects: List<Effect>,  // everything that it may change when it's carried out
}

pub data Argument {
  name: Text,
  variable: Frozen<Variable>,
  carries_state: Bool,  // whether it's the variable's value, and doesn't just borrow its domain
}

pub data Effect { variable: Frozen<Variable>, new_value: NewValue }
pub type NewValue = input(name: Text) | constant(Value) | anything | stop

// By UPnP's convention, such a variable is no part of the state, and only gives arguments a type.
pub fn Variable.is_only_a_type(self) -> Bool { names_only_a_type(@name) }

fn names_only_a_type(name: Str) -> Bool { name.starts_with("A_ARG_TYPE_") }

// The order of the steps decides which mistake is reported, as vocabulary.stet explains.
pub fn Description.read(root: Element) -> Description {
  if root.name != "scpd" {
    fail root.unreadable("a description is an <scpd>, not <{root.name}>")
  }

  vocabulary.refuse_unknown_names(root)

  var variables = Map<Text, Frozen<Variable>>()
  for element in root.child("serviceStateTable").children {
    if element.name != "stateVariable" { continue }
    variable = read_variable(element)
    if variables.has(variable.name) { fail element.unreadable("{variable.name} is declared twice") }
    variables[variable.name] = Frozen.of(variable)
  }

  var actions = Map<Text, Action>()
  for element in items(root, "actionList", "action") {
    action = read_action(element, variables)
    if actions.has(action.name) { fail element.unreadable("{action.name} is declared twice") }
    actions[action.name] = action
  }

  vocabulary.refuse_stray_text(root)

  Description { variables, actions }
}

// Returns the items of a list that may be left out.
fn items(parent: Element, list_name: Str, item_name: Str) -> List<Element> {
  list = parent.optional_child(list_name) else return []
  list.children.filter(child => child.name == item_name)
}

fn read_name(element: Element) -> Text {
  name = element.child("name")
  if name.text.is_empty() { fail name.unreadable("<name> is empty") }
  name.text
}

fn read_flag(element: Element, name: Str, default: Bool) -> Bool {
  text = element.attribute(name) else return default
  value = values.boolean(text) else fail element.unreadable("{name} has to be yes or no")
  value == "1"
}

fn read_variable(element: Element) -> Variable {
  claim if succeeds and result.travels {
    result.domain.range is not none
      and not result.changes_on_its_own
      and not result.is_only_a_type()
  }

  name = read_name(element)
  variable = Variable {
    name,
    domain: read_domain(element),
    sends_events: read_flag(element, "sendEvents", not names_only_a_type(name)),
    changes_on_its_own: read_flag(element, "changesOnItsOwn", false),
    travels: read_flag(element, "travels", false) catch e { fail naming(name, e) },
  }

  if variable.travels and obstacle_to_travel(variable) is some(reason) {
    fail element.unreadable("{name} travels, so it {reason}")
  }

  variable
}

fn obstacle_to_travel(variable: Variable) -> Text? {
  if variable.domain.range is none { return "needs an <allowedValueRange>" }
  if variable.changes_on_its_own { return "can't change on its own" }
  if variable.is_only_a_type() { return "can't be just an argument's type" }
  none
}

fn naming(variable: Str, problem: Unreadable) -> Unreadable {
  Unreadable { line: problem.line, reason: "for {variable}, {problem.reason}" }
}

fn read_domain(variable: Element) -> Domain {
  named = variable.child("dataType")
  data_type =
    DataType.named(named.text) else fail named.unreadable("{named.text} isn't a data type")
  var domain = Domain { type_name: named.text, data_type }

  if variable.optional_child("allowedValueRange") is some(range) {
    domain.range = read_range(range, domain)
  }

  if variable.optional_child("allowedValueList") is some(list) {
    choices = items(variable, list.name, "allowedValue").map(item => read_value(item, domain))
    if choices.is_empty() {
      fail list.unreadable("<allowedValueList> has no <allowedValue>")
    }

    domain.choices = Set.of(choices)
  }

  domain
}

fn read_range(element: Element, domain: Domain) -> Range {
  minimum = read_number(element.child("minimum"), domain)
  maximum = read_number(element.child("maximum"), domain)
  if maximum.is_below(minimum) { fail element.unreadable("the maximum is below the minimum") }

  bounds = Bounds { minimum, maximum }
  written = element.optional_child("step") else return Range { bounds, step: none }
  step = read_number(written, domain)
  if step.sign() <= 0 { fail written.unreadable("the step has to be above 0") }
  Range { bounds, step, unrounded: unrounded_steps(element.child("minimum"), written) }
}

fn unrounded_steps(minimum: Element, step: Element) -> Steps? {
  Steps { start: try Number.read(minimum.text), size: try Number.read(step.text) }
}

fn read_number(element: Element, domain: Domain) -> Number {
  domain.data_type.number(element.text)
    else fail element.unreadable("the {element.name} isn't a number of type {domain.type_name}")
}

fn read_value(element: Element, domain: Domain) -> Value {
  match domain.judge(domain.data_type.restore(element.text, element.is_padded)) {
    :allowed(allowed) => allowed.value
    :forbidden(reason) => fail element.unreadable("\"{element.text}\" {reason}")
  }
}

fn find_variable(reference: Element, variables: Map<Text, Frozen<Variable>>) -> Frozen<Variable> {
  variables.get(reference.text)
    else fail reference.unreadable("there is no state variable named {reference.text}")
}

fn read_action(element: Element, variables: Map<Text, Frozen<Variable>>) -> Action {
  var inputs = List<Argument>(), outputs = List<Argument>()
  for argument in items(element, "argumentList", "argument") {
    direction = argument.child("direction")
    match direction.text {
      "in" => add_argument(edit inputs, argument, variables)
      "out" => add_argument(edit outputs, argument, variables)
      else => fail direction.unreadable("the direction has to be in or out")
    }
  }

  var effects = read_effects(element, variables)
  for edit input in inputs {
    // If an effect says what becomes of the variable, the input isn't its new value.
    if affects(effects, input.variable) { input.carries_state = false }
    if input.carries_state {
      effects.push(Effect { variable: input.variable, new_value: :input(input.name) })
    }
  }

  if element.optional_child("effectList") is none and not explains_itself(inputs, outputs) {
    for _, variable in variables {
      if not variable.is_only_a_type() and not affects(effects, variable) {
        effects.push(Effect { variable, new_value: :anything })
      }
    }
  }

  Action { name: read_name(element), inputs, outputs, effects }
}

fn read_effects(action: Element, variables: Map<Text, Frozen<Variable>>) -> List<Effect> {
  list = action.optional_child("effectList") else return []
  vocabulary.refuse_unread_content(list)

  var effects = List<Effect>()
  for item in list.children {
    effect = read_effect(item, variables)
    if affects(effects, effect.variable) {
      fail item.unreadable("{effect.variable.name} has two effects")
    }

    effects.push(effect)
  }

  effects
}

// A plain query or setter is taken to do just what its arguments say. An action such as Stop or
// MoveBy could do anything.
fn explains_itself(inputs: [Argument], outputs: [Argument]) -> Bool {
  if inputs.is_empty() { not outputs.is_empty() } else { inputs.all(input => input.carries_state) }
}

pub fn affects(effects: [Effect], variable: Variable) -> Bool {
  effects.any(effect => effect.variable.name == variable.name)
}

fn add_argument(
  edit arguments: List<Argument>,
  element: Element,
  variables: Map<Text, Frozen<Variable>>,
) {
  name = read_name(element)
  variable = find_variable(element.child("relatedStateVariable"), variables)
  var carries_state = not variable.is_only_a_type()
  for edit other in arguments {
    if other.name == name { fail element.unreadable("{name} is declared twice") }

    // Two arguments such as Lowest and Highest can't both be one variable's value.
    if other.variable.name == variable.name {
      other.carries_state = false
      carries_state = false
    }
  }

  arguments.push(Argument { name, variable, carries_state })
}

fn read_effect(element: Element, variables: Map<Text, Frozen<Variable>>) -> Effect {
  claim if succeeds and result.new_value is :stop { result.variable.travels }

  vocabulary.refuse_unread_content(element)
  variable = find_variable(element.child("variable"), variables)
  stops = has_stop(element, variable) catch e { fail naming(variable.name, e) }
  if stops { return Effect { variable, new_value: :stop } }

  value = element.optional_child("value") else return Effect { variable, new_value: :anything }
  Effect { variable, new_value: :constant(read_value(value, variable.domain)) }
}

fn has_stop(effect: Element, variable: Variable) -> Bool {
  stop = effect.optional_child("stop") else return false
  if not variable.travels { fail stop.unreadable("<stop> needs a variable that travels") }
  vocabulary.refuse_unread_content(stop)
  if effect.optional_child("value") is not none {
    fail effect.unreadable("<effect> can't have both a <value> and a <stop>")
  }

  true
}
