// Descriptions and messages that several modules' tests use.
import ./description { Description }
import ./xml { Xml }

pub const shutter_xml: [u8] = embed "../examples/shutter.xml"
pub const thermostat_xml: [u8] = embed "../examples/thermostat.xml"

pub fn shutter() -> Description { Description.read(Xml.parse(shutter_xml)) }
pub fn thermostat() -> Description { Description.read(Xml.parse(thermostat_xml)) }

pub fn describe(variables: Str, actions: Str = "") -> Description {
  table = "<serviceStateTable>{variables}</serviceStateTable>"
  Description.read(Xml.parse("<scpd><actionList>{actions}</actionList>{table}</scpd>"))
}

pub fn variable(name: Str, data_type: Str, more: Str = "", attributes: Str = "") -> Text {
  "<stateVariable {attributes}><name>{name}</name><dataType>{data_type}</dataType>{more}"
    + "</stateVariable>"
}

pub fn action(name: Str, arguments: Str, more: Str = "") -> Text {
  "<action><name>{name}</name><argumentList>{arguments}</argumentList>{more}</action>"
}

pub fn argument(name: Str, direction: Str, related: Str) -> Text {
  "<argument><name>{name}</name><direction>{direction}</direction>"
    + "<relatedStateVariable>{related}</relatedStateVariable></argument>"
}
