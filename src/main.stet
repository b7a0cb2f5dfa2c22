// promises -d DESCRIPTION... SESSION...
//
// Exits with 0 if no session has a contradiction, 1 if one has, 2 if an input couldn't be used, and
// 3 if output was lost.
must only panic explicitly

import cli
import io
import system
import ./checker
import ./contradiction { Contradiction }
import ./coverage { Coverage, Promise }
import ./description { Description }
import ./replies/doubt
import ./replies/overdue
import ./report
import ./session { Session }
import ./session_file
import ./xml { Element, Xml }

// Checks recorded sessions with devices against what their descriptions advertise.
data Options {
  descriptions: Files,  // a device's description; repeat it for each kind of device
  sessions: Files,
}

type Files = List<cli.File> where it.size > 0

Options is cli.Cli {
  descriptions as "-d --description FILE", sessions as "SESSION"
}

// Why an input can't be used, starting with the file's name.
data BadInput { message: Text }

data Device { description: Description, coverage: Coverage }

data Tally { passed: Size = 0, contradicted: Size = 0, unreadable: Size = 0 }

fn load<T: Owned>(
  file: cli.File,
  interpret: fn(Element) -> T fails xml.Unreadable | BadInput,
) -> T {
  interpret(Xml.parse(io.read(file.path()))) catch e {
    fail BadInput {
      message: match e {
        xml.Unreadable(problem) => "{file.text()}:{problem.line}: {problem.reason}"
        io.Error(problem) => "{problem.unquoted()}"
        BadInput(problem) => problem.message
      },
    }
  }
}

// A device is named after its description's file, so models/shutter.xml describes "shutter".
fn device_name(path: Str) -> Str {
  (before, after) = path.cut_last('/')
  (after else before).trim_suffix(".xml")
}

fn load_devices(files: [cli.File]) -> Map<Text, Device> {
  var devices = Map<Text, Device>()
  for file in files {
    name = device_name(file.text())
    if devices.has(name) {
      fail BadInput { message: "{file.text()}: another description is also named {name}" }
    }

    advertised = load(file, root => Description.read(root))
    devices[name] = Device { description: advertised, coverage: Coverage.new(advertised) }
  }

  devices
}

fn choose_device(names: [Text], named: Str?, file: Str) -> Text {
  if named is some(name) {
    if names.has(name) { return name }
    fail BadInput { message: "{file}: no description is named {name}" }
  }

  [only] = names else fail BadInput { message: "{file}: the session doesn't name its device" }
  only
}

// Also takes what the session exercised off the device's list.
fn Device.check(edit self, recorded: Session) -> Contradiction? {
  claim identical(result, overdue.verdict(@description, recorded))
  claim every promise: Promise {
    @coverage.lists(promise)
      == ((old @coverage).lists(promise)
        and not coverage.any_shows(
          @description,
          recorded.messages[..checker.passed_count(recorded, result)],
          promise,
        ))
  }

  found = overdue.verdict(@description, recorded)
  @coverage.record(@description, recorded.messages[..found?.at else recorded.messages.size])
  found
}

// Returns the session's part of the report.
fn check_session(file: cli.File, edit devices: Map<Text, Device>, edit tally: Tally) -> Text {
  // A file that can't be used is neither a pass nor the device's fault, and exercises nothing.
  claim if fails { tally == old tally and identical(devices, old devices) }
  claim before report.passed(_, _) { Device.check returned none }
  claim before report.contradicted(_, _, _) { doubt.resolve returned _ }

  // A session in which the device had no part never counts as a pass.
  claim if tally.passed != old tally.passed {
    last session_file.read returned whole
      and any message in whole.messages { message.content is :reply(_) | :overdue(_) | :event(_) }
  }

  // Nor does one that has a contradiction as it was read, before any reply is taken as lost.
  claim if tally.passed != old tally.passed {
    last session_file.read returned whole
      and last choose_device returned name
      and (old devices).get(name) is some(chosen)
      and overdue.verdict(chosen.description, whole) is none
  }

  (name, saved) = load(file, root => {
    chosen = choose_device(devices.keys(), session_file.named_device(root), file.text())
    described = devices.get(chosen) else panic("the device was chosen from these")
    (chosen, session_file.read(root, described.description))
  })

  edit device = devices.get(name) else panic("the device was chosen from these")
  if saved.is_silent() {
    fail BadInput { message: "{file.text()}: the device sent nothing" }
  }

  recorded = doubt.resolve(device.description, saved) catch e {
    fail BadInput { message: report.undecided(file.text(), e) }
  }

  if device.check(recorded) is some(found) {
    tally.contradicted += 1
    return report.contradicted(file.text(), recorded, found)
  }

  tally.passed += 1
  report.passed(file.text(), recorded)
}

fn complain(problem: BadInput) -> u8 {
  io.report(2, "promises: {system.unquoted_line(problem.message)}")
}

fn run(options: Options) -> u8 {
  var devices = load_devices(options.descriptions) catch e { return complain(e) }
  var tally = Tally {}
  for file in options.sessions {
    text = check_session(file, edit devices, edit tally) catch e {
      _ = complain(e)
      tally.unreadable += 1
      continue
    }

    io.write_stdout(text)
  }

  for name, device in devices {
    io.write_stdout("\n" + report.unexercised(name, device.coverage))
  }

  checked = "{tally.passed} passed, {tally.contradicted} contradicted"
  io.write_stdout("\nSessions: {checked}, {tally.unreadable} unreadable\n")
  if tally.unreadable > 0 { 2 } else if tally.contradicted > 0 { 1 } else { 0 }
}

fn main() -> u8 {
  options = cli.read<Options>("promises") catch e { return cli.report(e) }
  run(options) catch e { io.report(3, "promises: the report is incomplete: {e}") }
}
