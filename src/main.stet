// Exits with 1 if the answer is no, and with 2 if input couldn't be read or output was lost.

must only panic explicitly

import cli
import io
import system
import ./answers
import ./binning { BinRefusal }
import ./cameras { Camera, NotOnePicture }
import ./checks { forms_one_picture }
import ./cropping { CropRefusal }
import ./layouts { Binning, Malformed }
import ./mapping { Unmapped }
import ./sections { Pixel, Section }
import ./strips { Width, WidthRefusal }

// Works with the section strings of a camera that has several readouts.
// LAYOUT is a file, or - for standard input, with a line like this for each readout:
//   readout right DATASEC=[1:1024,1:4096] BIASSEC=[1025:1056,1:4096] DETSEC=[2048:1025,1:4096]
// A mosaic also has a line like this for each chip:
//   chip east [461:262,100:1]
type Command =
  | check(layout: cli.FileOrDash)  // list gaps, overlaps and pieces that don't fit
  // find where raw pixel X,Y lands
  | to_detector(layout: cli.FileOrDash, readout: Text, pixel: Pixel)
  // find where detector pixel X,Y was read
  | to_raw(layout: cli.FileOrDash, pixel: Pixel)
  // find which chip has detector pixel X,Y, and its pixel there
  | to_chip(layout: cli.FileOrDash, pixel: Pixel)
  // find where a chip's own pixel X,Y is on the detector
  | from_chip(layout: cli.FileOrDash, chip: Text, pixel: Pixel)
  // write new strings for a window, such as '[1:512,1:512]'
  | crop(layout: cli.FileOrDash, window: Section)
  // write new strings for a binning, such as 2x2 or 2x2 --strip-width 32
  | bin(layout: cli.FileOrDash, factors: Binning, BinOptions)

data BinOptions {
  strip_width: Width?,  // give each strip N columns of the binned raw image
}

Command is cli.Cli
BinOptions is cli.Cli { strip_width as "--strip-width N" }

// Unlike Console.print, this fails if the output is lost.
fn write(text: Str) { io.with_stdout(add => add(text)) }

fn print(lines: Str) { write("{lines}\n") }

fn load(file: cli.FileOrDash) -> Camera {
  // The camera is just the layout that was read, and only a layout that fails the check is refused.
  claim if succeeds {
    any layouts.parse(_) returned layout { result.layout == layout }
  }

  claim every layouts.parse(_) returned layout { succeeds == forms_one_picture(layout) }

  contents = io.reader_or_stdin(file.path()).read_all()
  text = contents.utf8() else fail Malformed { line: none, message: "the layout isn't UTF-8 text" }
  cameras.assemble(layouts.parse(text))
}

fn check(file: cli.FileOrDash) -> u8 {
  claim if succeeds {
    result == if load returned _ { 0 } else { 1 }
  }

  camera = load(file) catch NotOnePicture(e) {
    print(e.problems.map(problem => problem.message()).join("\n"))
    return 1
  }

  layout = camera.layout
  count = layout.readouts.size.with_noun("readout", "readouts")
  chip_count = layout.regions().size.with_noun("chip", "chips")
  on_chips = if layout.is_mosaic() { " on {chip_count}" } else { "" }
  print("ok: one picture of {layout.picture} from {count}{on_chips}, binned {layout.binning}")
  0
}

fn print_exposure(camera: Camera, exposure: Camera) {
  for name in exposure.lost_strips(camera) {
    io.print_error("sections: warning: nothing is left of readout {name}'s calibration strip")
  }

  write(exposure.layout.written())
}

fn run(command: Command) -> u8 {
  // Each command prints its proved answer, and nothing else.
  claim if succeeds and command is :to_detector(_, name, pixel) {
    any load(_) returned camera {
      io.printed() == answers.to_detector(camera, name, pixel).bytes + "\n"
    }
  }

  claim if succeeds and command is :to_raw(_, pixel) {
    any load(_) returned camera { io.printed() == answers.to_raw(camera, pixel).bytes + "\n" }
  }

  claim if succeeds and command is :to_chip(_, pixel) {
    any load(_) returned camera { io.printed() == answers.to_chip(camera, pixel).bytes + "\n" }
  }

  claim if succeeds and command is :from_chip(_, name, pixel) {
    any load(_) returned camera {
      io.printed() == answers.from_chip(camera, name, pixel).bytes + "\n"
    }
  }

  claim if succeeds and command is :crop(_, window) {
    any load(_) returned camera {
      io.printed() == cropping.crop(camera, window).layout.spelled()
    }
  }

  claim if succeeds and command is :bin(_, factors, BinOptions { strip_width: none }) {
    any load(_) returned camera {
      io.printed() == binning.bin(camera, factors).layout.spelled()
    }
  }

  claim if succeeds and command is :bin(_, factors, BinOptions { strip_width: some(width) }) {
    any load(_) returned camera {
      io.printed() == strips.bin_to_width(camera, factors, width.columns).layout.spelled()
    }
  }

  // Nothing else refuses a command, and no refusal comes after any output.
  claim if fails {
    load failed _
      or write failed _
      or answers.to_detector failed _
      or answers.to_raw failed _
      or answers.to_chip failed _
      or answers.from_chip failed _
      or cropping.crop failed _
      or binning.bin failed _
      or strips.bin_to_width failed _
  }

  claim if fails and not write failed _ and command is not :check(_) { io.printed() == "" }

  match command {
    :check(file) => return check(file)
    :to_detector(file, name, pixel) => print(answers.to_detector(load(file), name, pixel))
    :to_raw(file, pixel) => print(answers.to_raw(load(file), pixel))
    :to_chip(file, pixel) => print(answers.to_chip(load(file), pixel))
    :from_chip(file, name, pixel) => print(answers.from_chip(load(file), name, pixel))
    :crop(file, window) => {
      camera = load(file)
      print_exposure(camera, cropping.crop(camera, window))
    }
    :bin(file, factors, options) => {
      camera = load(file)
      exposure = match options.strip_width {
        some(width) => strips.bin_to_width(camera, factors, width.columns)
        none => binning.bin(camera, factors)
      }

      print_exposure(camera, exposure)
    }
  }

  0
}

fn complain(code: u8, message: Str) -> u8 {
  io.report(code, "sections: {system.unquoted_line(message)}")
}

// The help is printed here, since std/cli would exit with 101 if it were lost.
fn run_command_line() -> u8 {
  command = cli.read<Command>("sections", prints_help: false) catch e {
    if e.reason is not :help { return cli.report(e) }
    print(e.help.map(line => "{line}").join("\n"))
    return 0
  }

  run(command)
}

fn main() -> u8 {
  run_command_line() catch e {
    match e {
      io.Error(cause) => complain(2, cause.unquoted())
      Malformed(bad) =>
        complain(2, if bad.line is some(line) { "line {line}: {bad.message}" } else { bad.message })
      NotOnePicture(broken) => complain(1, broken.message())
      Unmapped(reason) => complain(1, reason.message())
      BinRefusal(reason) => complain(1, reason.message())
      WidthRefusal(reason) => complain(1, reason.message())
      CropRefusal(reason) => complain(1, reason.message())
    }
  }
}
