// promises FILE...
//
// Checks that each file is well-formed XML.
import cli
import io
import system
import ./xml { Xml }

// Checks that each file is well-formed XML.
data Options { files: List<cli.File> }

Options is cli.Cli { files as "FILE" }

fn main() -> u8 {
  options = cli.read<Options>("promises") catch e { return cli.report(e) }
  for file in options.files {
    _ = Xml.parse(io.read(file.path())) catch e {
      return match e {
        xml.Unreadable(problem) =>
          io.report(2, "promises: {file}:{problem.line}: {system.unquoted_line(problem.reason)}")
        io.Error(problem) => io.report(2, "promises: {problem}")
      }
    }
  }

  0
}
