// Exits with 1 if the answer is no, and with 2 if the question couldn't be read.

import cli
import io
import system
import ./cameras { Camera, NotOnePicture }
import ./layouts { Malformed }

// Works with the section strings of a camera that has several readouts.
// LAYOUT is a file, or - for standard input, with a line like this for each readout:
//   readout right DATASEC=[1:1024,1:4096] BIASSEC=[1025:1056,1:4096] DETSEC=[2048:1025,1:4096]
type Command =
  | check(layout: cli.FileOrDash)  // list gaps, overlaps and pieces that don't fit

Command is cli.Cli

fn load(file: cli.FileOrDash) -> Camera {
  contents = io.reader_or_stdin(file.path()).read_all()
  text = contents.utf8() else fail Malformed { line: none, message: "the layout isn't UTF-8 text" }
  cameras.assemble(layouts.parse(text))
}

fn check(file: cli.FileOrDash) -> u8 {
  camera = load(file) catch NotOnePicture(e) {
    for problem in e.problems { Console.print(problem.message()) }
    return 1
  }

  layout = camera.layout
  count = layout.readouts.size.with_noun("readout", "readouts")
  Console.print("ok: one picture of {layout.picture} from {count}, binned {layout.binning}")
  0
}

fn run(command: Command) -> u8 {
  match command {
    :check(file) => check(file)
  }
}

fn complain(code: u8, message: Str) -> u8 {
  io.report(code, "sections: {system.unquoted_line(message)}")
}

fn main() -> u8 {
  command = cli.read<Command>("sections") catch e { return cli.report(e) }
  run(command) catch e {
    match e {
      io.Error(cause) => complain(2, cause.unquoted())
      Malformed(bad) =>
        complain(2, if bad.line is some(line) { "line {line}: {bad.message}" } else { bad.message })
    }
  }
}
