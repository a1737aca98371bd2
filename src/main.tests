// Runs the whole program on a simulated machine. This has the helpers, and the tests of what
// several commands share. Each command's own tests are in commands/.
import server/scenarios { CommandResult, run_command }

pub const camera: [u8] = embed "../examples/camera.txt"
pub const shared_frame: [u8] = embed "../examples/shared.txt"
pub const mosaic: [u8] = embed "../examples/mosaic.txt"

const broken = """
  readout a DATASEC=[1:4,1:4] BIASSEC=[4:6,1:4] DETSEC=[1:4,1:4]
  readout b DATASEC=[1:4,1:4] BIASSEC=[5:6,1:4] DETSEC=[9:6,1:4]
  """

pub const quadrants = """
  frame shared
  readout ll DATASEC=[1:100,1:100] BIASSEC=[101:110,1:100] DETSEC=[1:100,1:100]
  readout lr DATASEC=[220:121,1:100] BIASSEC=[111:120,1:100] DETSEC=[200:101,1:100]
  readout ul DATASEC=[1:100,200:101] BIASSEC=[101:110,101:200] DETSEC=[1:100,200:101]
  readout ur DATASEC=[220:121,200:101] BIASSEC=[111:120,101:200] DETSEC=[200:101,200:101]
  """

// The machine has the files camera, shared, mosaic and broken.
pub fn with_tool(scene: fn()) {
  files: [(Str, [u8])] = [
    ("camera", camera),
    ("shared", shared_frame),
    ("mosaic", mosaic),
    ("broken", broken),
  ]
  scenarios.run(main, autostart: false, files: files, scene)
}

pub fn prints(lines: Str) -> CommandResult { CommandResult { stdout: "{lines}\n" } }

pub fn stops(exit_code: u8, message: Str) -> CommandResult {
  CommandResult { exit_code, stderr: "sections: {message}\n" }
}

test "every command but check refuses a layout that fails the check" with scenarios {
  line = each(
    "to-detector broken b 1,1",
    "to-raw broken 1,1",
    "crop broken [6:9,1:4]",
    "bin broken 1x1",
    "to-chip broken 1,1",
    "from-chip broken a 1,1",
  )
  with_tool(() => {
    expect run_command(line)
      == stops(1, "the pieces don't form one picture: `sections check` lists 2 problems")
  })
}

test "a clash in a shared frame is enough to refuse a layout" with scenarios {
  with_tool(() => {
    for line in ["to-detector - left 1,1", "to-raw - 1,1", "crop - [1:2,1:2]", "bin - 1x1"] {
      expect run_command(line, input: concat([camera, "frame shared"]))
        == stops(1, "the pieces don't form one picture: `sections check` lists 1 problem")
    }
  })
}

test "the warning is only for a readout that had a strip" with scenarios {
  with_tool(() => {
    input = """
      readout a DATASEC=[1:2,1:2] DETSEC=[1:2,1:2]
      readout b DATASEC=[1:2,1:2] BIASSEC=[3:3,1:1] DETSEC=[3:4,1:2]
      readout c DATASEC=[1:2,1:2] BIASSEC=[3:4,1:2] DETSEC=[5:6,1:2]
      readout d DATASEC=[1:2,1:2] BIASSEC=[1:1,3:3] DETSEC=[7:8,1:2]
      """
    warning_b = "sections: warning: nothing is left of readout b's calibration strip\n"
    warning_d = "sections: warning: nothing is left of readout d's calibration strip\n"
    expect run_command("bin - 2x1", input: input).stderr == warning_b + warning_d

    // This window misses d, which is left out with no warning.
    expect run_command("crop - [1:6,2:2]", input: input).stderr == warning_b
  })
}
