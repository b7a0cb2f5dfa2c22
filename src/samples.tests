// Descriptions and messages that several modules' tests use.
import ./description { Description }
import ./session { Session }
import ./session_file
import ./xml { Xml }

pub const shutter_xml: [u8] = embed "../examples/shutter.xml"
pub const roller_xml: [u8] = embed "../examples/roller.xml"
pub const thermostat_xml: [u8] = embed "../examples/thermostat.xml"

pub fn read_description(document: [u8]) -> Description { Description.read(Xml.parse(document)) }

pub fn shutter() -> Description { read_description(shutter_xml) }
pub fn thermostat() -> Description { read_description(thermostat_xml) }

pub fn description_xml(variables: Str, actions: Str) -> Text {
  table = "<serviceStateTable>{variables}</serviceStateTable>"
  "<scpd><actionList>{actions}</actionList>{table}</scpd>"
}

pub fn describe(variables: Str, actions: Str = "") -> Description {
  read_description(description_xml(variables, actions))
}

pub fn variable(name: Str, data_type: Str, more: Str = "", attributes: Str = "") -> Text {
  "<stateVariable {attributes}><name>{name}</name><dataType>{data_type}</dataType>{more}"
    + "</stateVariable>"
}

pub fn range(minimum: Str, maximum: Str, step: Str = "") -> Text {
  steps: Text = if step.is_empty() { "" } else { "<step>{step}</step>" }
  "<allowedValueRange><minimum>{minimum}</minimum><maximum>{maximum}</maximum>{steps}"
    + "</allowedValueRange>"
}

pub fn action(name: Str, arguments: Str, more: Str = "") -> Text {
  "<action><name>{name}</name><argumentList>{arguments}</argumentList>{more}</action>"
}

pub fn argument(name: Str, direction: Str, related: Str) -> Text {
  "<argument><name>{name}</name><direction>{direction}</direction>"
    + "<relatedStateVariable>{related}</relatedStateVariable></argument>"
}

// Each message is on a line of its own, from line 1.
pub fn session_of(messages: [Text]) -> Session {
  read_session("<session>{messages.join("\n")}</session>")
}

// None of its actions or variables can have a wrapper's name.
pub fn read_session(document: Str) -> Session {
  session_file.read(Xml.parse(document), Description { variables: Map(), actions: Map() })
}

// Turns "A=1 B=2" into <A>1</A><B>2</B>.
fn fields(assignments: Str) -> Text {
  var xml = ""
  for assignment in assignments.words() {
    (name, value) = assignment.cut('=')
    xml.add("<{name}>{value else ""}</{name}>")
  }

  xml
}

pub fn request(name: Str, inputs: Str = "") -> Text {
  "<request><{name}>{fields(inputs)}</{name}></request>"
}

pub fn reply(name: Str, outputs: Str = "") -> Text {
  "<reply><{name}Response>{fields(outputs)}</{name}Response></reply>"
}

pub fn refusal(code: Int) -> Text {
  "<reply><Fault><errorCode>{code}</errorCode></Fault></reply>"
}

pub fn event(variables: Str) -> Text { "<event>{fields(variables)}</event>" }
pub fn initial_event(variables: Str) -> Text { "<event seq='0'>{fields(variables)}</event>" }
pub const quiet: Text = "<quiet/>"

// Puts what a request, a reply or an event holds in a SOAP envelope.
pub fn enveloped(message: Str) -> Text {
  if message == quiet { return quiet }
  (start, rest) = message.cut('>')
  (inside, end) = (rest else "").cut_last('<')
  envelope = "<s:Envelope xmlns:s='urn:soap'><s:Header/><s:Body>{inside}</s:Body></s:Envelope>"
  "{start}>{envelope}<{end else ""}"
}

pub fn set(position: Int) -> Text { request("SetPosition", "NewPosition={position}") }
pub fn sets(position: Int) -> List<Text> { [set(position), reply("SetPosition")] }

pub fn reads(position: Int) -> List<Text> {
  [request("GetPosition"), reply("GetPosition", "CurrentPosition={position}")]
}

pub const stops: List<Text> = [request("Stop"), reply("Stop")]

pub fn events_at(positions: [Int]) -> List<Text> {
  positions.map(position => event("Position={position}"))
}

// Gives each request an id of its own, and each reply that of the latest request.
pub fn with_ids(lines: [Text]) -> List<Text> {
  var numbered = List<Text>(), id = 0
  for line in lines {
    if line.starts_with("<request>") { id += 1 }
    numbered.push(with_id(id, line))
  }

  numbered
}

// Gives a request or a reply this id.
pub fn with_id(id: Int, line: Str) -> Text {
  line.replace("<request>", "<request id='{id}'>").replace("<reply>", "<reply id='{id}'>")
}

pub fn asks(id: Int) -> Text { with_id(id, request("GetPosition")) }
pub fn tells(id: Int, position: Int) -> Text { with_id(id, reads(position)[1]) }
pub fn orders(id: Int, position: Int) -> Text { with_id(id, set(position)) }
pub fn accepts(id: Int) -> Text { with_id(id, reply("SetPosition")) }
