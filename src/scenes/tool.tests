// Runs the real main, and the real Go code, on a simulated machine. main.tests tries the command
// line that way, and each other file in this folder tries one subject.
import server/scenarios { CommandResult, run_command, write_file }
import ../main
import ../model
import ../samples

// The machine starts with the two descriptions that tests name on their own command lines.
pub fn with_tool(scene: fn()) {
  files: [(Str, [u8]); 2] = [("shutter.xml", shutter.xml), ("thermostat.xml", thermostat.xml)]
  scenarios.run(main.main, autostart: false, files: files, scene)
}

// The first message is on line 2.
pub fn save_session(path: Str, attributes: Str, lines: [Text]) {
  write_file(path, "<session {attributes}>\n{lines.join("\n")}\n</session>")
}

// A description, and the name of its file without ".xml".
pub data Device { name: Text, xml: List<u8> }

pub fn Device.new(name: Str, xml: [u8]) -> Device { Device { name, xml } }

// Checks sessions that have been saved, given their names with spaces between.
pub fn Device.check_files(self, sessions: Str) -> CommandResult {
  write_file("{@name}.xml", @xml)
  run_command("-d {@name}.xml {sessions}")
}

// Checks one session, as s.xml.
pub fn Device.check(self, lines: [Text]) -> CommandResult {
  save_session("s.xml", "", lines)
  @check_files("s.xml")
}

// Checks one session, and returns that session's part of the report.
pub fn Device.report_on(self, lines: [Text]) -> Text { cut_report(@check(lines)).0 }

// The sessions' part of the report, and the rest.
pub fn cut_report(result: CommandResult) -> (Str, Str?) { result.stdout.cut_text("\n\n") }

pub const thermostat = Device("thermostat", samples.thermostat_xml)
pub const shutter = Device("shutter", samples.shutter_xml)
pub const roller = Device("roller", samples.roller_xml)
pub const blind = Device("blind", model.blind_xml())
pub const small_shutter = Device("small", small_shutter_xml)

// A shutter with only a position, whose description has each kind of name that's passed over.
const small_shutter_xml = """
  <scpd xmlns="urn:schemas-upnp-org:service-1-0" xmlns:m="urn:maker" configId="7">
    <specVersion><major>1</major><minor>1</minor></specVersion>
    <actionList>
      <action>
        <name>SetPosition</name>
        <argumentList><argument>
          <name>NewPosition</name><direction>in</direction>
          <relatedStateVariable>Position</relatedStateVariable>
        </argument></argumentList>
      </action>
      <action>
        <Optional/><name>GetPosition</name><X_Help lang="it"><text>Posizione</text></X_Help>
        <argumentList><argument>
          <name>CurrentPosition</name><direction>out</direction><retval/>
          <relatedStateVariable>Position</relatedStateVariable>
        </argument></argumentList>
      </action>
    </actionList>
    <serviceStateTable>
      <stateVariable sendEvents="yes" multicast="no" m:unit="percent">
        <name>Position</name><dataType>ui1</dataType><defaultValue>0</defaultValue>
        <m:motor><watts>120</watts></m:motor>
        <allowedValueRange>
          <minimum>0</minimum><maximum>100</maximum><step>5</step>
        </allowedValueRange>
      </stateVariable>
    </serviceStateTable>
  </scpd>
  """

// How a report lists the small shutter's behavior if none of it was shown.
pub const nothing_exercised = """
  small: 5 of 5 advertised behaviors never exercised
      action SetPosition
      action GetPosition
      value Position=0
      value Position=100
      event Position
  """
