// What `bin --strip-width` writes and refuses, and how the option is read.
import server/scenarios { CommandResult, run_command }
import ../main { prints, stops, with_tool }

const two_halves = """
  readout left DATASEC=[1:1024,1:64] BIASSEC=[1025:1056,1:64] DETSEC=[1:1024,1:64]
  readout right DATASEC=[1:1024,1:64] BIASSEC=[1025:1056,1:64] DETSEC=[2048:1025,1:64]
  """

test "--strip-width sets the width of every strip, and isn't recorded" with scenarios {
  with_tool(() => {
    widened = run_command("bin - 2x2 --strip-width 32", input: two_halves)
    expect widened == prints("""
      picture [1:2048,1:64]
      binning 2x2
      readout left DATASEC=[1:512,1:32] BIASSEC=[513:544,1:32] DETSEC=[1:1024,1:64]
      readout right DATASEC=[1:512,1:32] BIASSEC=[513:544,1:32] DETSEC=[2048:1025,1:64]
      """)
    expect run_command("bin - 2x2", input: widened.stdout).stdout.count("BIASSEC=[257:272,1:16]")
      == 2
  })
}

test "with 1x1, only the strips' width changes" with scenarios {
  with_tool(() => {
    input = """
      binning 2x2
      readout a DATASEC=[11:110,1:20] BIASSEC=[130:114,1:20] DETSEC=[1:200,1:40]
      readout b DATASEC=[11:110,1:20] BIASSEC=[115:115,20:1] DETSEC=[400:201,1:40]
      readout c DATASEC=[11:110,1:20] DETSEC=[401:600,1:40]
      """
    expect run_command("bin - 1x1 --strip-width 8", input: input) == prints("""
      picture [1:600,1:40]
      binning 2x2
      readout a DATASEC=[11:110,1:20] BIASSEC=[121:114,1:20] DETSEC=[1:200,1:40]
      readout b DATASEC=[11:110,1:20] BIASSEC=[115:122,20:1] DETSEC=[400:201,1:40]
      readout c DATASEC=[11:110,1:20] DETSEC=[401:600,1:40]
      """)
  })
}

test "--strip-width doesn't bring back a lost strip" with scenarios {
  with_tool(() => {
    input = """
      readout a DATASEC=[1:100,1:20] BIASSEC=[108:103,1:20] DETSEC=[1:100,1:20]
      readout b DATASEC=[1:100,1:20] BIASSEC=[101:103,1:20] DETSEC=[200:101,1:20]
      """
    expect run_command("bin - 4x2 --strip-width 10", input: input) == CommandResult {
      ..prints("""
        picture [1:200,1:20]
        binning 4x2
        readout a DATASEC=[1:25,1:10] BIASSEC=[36:27,1:10] DETSEC=[1:100,1:20]
        readout b DATASEC=[1:25,1:10] DETSEC=[200:101,1:20]
        """),
      stderr: "sections: warning: nothing is left of readout b's calibration strip\n",
    }
  })
}

test "--strip-width works for a mosaic" with scenarios {
  with_tool(() => {
    input = """
      chip west [1:100,1:20]
      chip east [261:162,20:1]
      readout w DATASEC=[1:100,1:20] BIASSEC=[101:116,1:20] DETSEC=[1:100,1:20]
      readout e DATASEC=[1:100,1:20] BIASSEC=[101:116,1:20] DETSEC=[261:162,20:1]
      """
    expect run_command("bin - 4x4 --strip-width 16", input: input) == prints("""
      picture [1:261,1:20]
      binning 4x4
      chip west [1:100,1:20]
      chip east [261:162,20:1]
      readout w DATASEC=[1:25,1:5] BIASSEC=[26:41,1:5] DETSEC=[1:100,1:20]
      readout e DATASEC=[1:25,1:5] BIASSEC=[26:41,1:5] DETSEC=[261:162,20:1]
      """)
  })
}

test "--strip-width works for a shared frame" with scenarios {
  with_tool(() => {
    input = """
      frame shared
      readout lower DATASEC=[1:100,1:20] BIASSEC=[101:120,1:20] DETSEC=[1:100,1:20]
      readout upper DATASEC=[1:100,40:21] BIASSEC=[101:120,21:40] DETSEC=[1:100,40:21]
      """
    expect run_command("bin - 2x2 --strip-width 20", input: input) == prints("""
      picture [1:100,1:40]
      binning 2x2
      frame shared
      readout lower DATASEC=[1:50,1:10] BIASSEC=[51:70,1:10] DETSEC=[1:100,1:20]
      readout upper DATASEC=[1:50,20:11] BIASSEC=[51:70,11:20] DETSEC=[1:100,40:21]
      """)
  })
}

test "in a shared frame, a strip comes last even if other rows are longer" with scenarios {
  with_tool(() => {
    input = """
      frame shared
      # a comment may hold a no-break\u{a0}space
      readout süd DATASEC=[1:100,1:20] BIASSEC=[101:120,1:20] DETSEC=[1:100,1:20]
      readout 北 DATASEC=[31:130,21:40] BIASSEC=[150:131,21:40] DETSEC=[1:100,21:40]
      """
    expect run_command("bin - 2x2 --strip-width 4", input: input) == prints("""
      picture [1:100,1:40]
      binning 2x2
      frame shared
      readout süd DATASEC=[1:50,1:10] BIASSEC=[51:54,1:10] DETSEC=[1:100,1:20]
      readout 北 DATASEC=[16:65,11:20] BIASSEC=[69:66,11:20] DETSEC=[1:100,21:40]
      """)
  })
}

test "a width is refused after the binning is, and if a strip has no room for it" with scenarios {
  with_tool(() => {
    expect run_command("bin - 3x1 --strip-width 32", input: two_halves) == stops(
      1,
      "that binning would combine pixel 1024,1 of readout left with pixel 1025,1 of readout right",
    )
    top = "9223372036854775807"
    expect run_command("bin - 2x2 --strip-width {top}", input: two_halves)
      == stops(1, "that width would take the strip of readout left past column {top}")
    expect run_command("bin shared 2x2 --strip-width 32") == stops(
      1,
      "that width would make the strip of left and the strip of right share raw [1041:1056,1:32]",
    )

    // Nothing is written, so there's no warning that b's strip is lost.
    prescan = """
      readout a DATASEC=[5:8,1:2] BIASSEC=[1:4,1:2] DETSEC=[1:4,1:2]
      readout b DATASEC=[5:8,1:2] BIASSEC=[9:9,1:2] DETSEC=[5:8,1:2]
      """
    expect run_command("bin - 2x2 --strip-width 4", input: prescan)
      == stops(1, "that width would give readout a both strip and data at raw [3:4,1:1]")
  })
}

fn not_last(name: Str) -> CommandResult {
  stops(1, "that width can't be given to readout {name}, because its strip doesn't come last")
}

test "a strip of overscan rows can't be given another width than its own" with scenarios {
  with_tool(() => {
    input = """
      readout serial DATASEC=[1:100,1:100] BIASSEC=[101:120,1:100] DETSEC=[1:100,1:100]
      readout amp2 DATASEC=[1:100,1:100] BIASSEC=[1:100,101:120] DETSEC=[200:101,1:100]
      """
    expect run_command("bin - 2x2 --strip-width 80", input: input) == not_last("amp2")
    expect run_command("bin - 2x2 --strip-width 32", input: input) == not_last("amp2")
    expect run_command("bin - 2x2 --strip-width 50", input: input) == prints("""
      picture [1:200,1:100]
      binning 2x2
      readout serial DATASEC=[1:50,1:50] BIASSEC=[51:100,1:50] DETSEC=[1:100,1:100]
      readout amp2 DATASEC=[1:50,1:50] BIASSEC=[1:50,51:60] DETSEC=[200:101,1:100]
      """)
  })
}

test "a strip can't be narrowed if that would leave a hole before what follows" with scenarios {
  with_tool(() => {
    expect run_command("bin shared 1x1 --strip-width 8") == not_last("left")

    prescan = "readout amp1 DATASEC=[33:132,1:100] BIASSEC=[1:32,1:100] DETSEC=[1:100,1:100]"
    expect run_command("bin - 1x1 --strip-width 8", input: prescan) == not_last("amp1")
  })
}

test "a width that isn't a whole number from 1 up can't be read" with scenarios {
  width = each(" 0", " -1", " +1", " 1.5", " 2x2", " 0x10", " 9223372036854775808", "=", "")
  with_tool(() => {
    refused = run_command("bin - 2x2 --strip-width{width}", input: two_halves)
    expect refused.exit_code == 2 and refused.stdout == ""
    expect refused.stderr.contains("--strip-width")
  })
}

test "if the width is given twice, the last counts and the first isn't read" with scenarios {
  first = each("8", "wide")
  with_tool(() => {
    twice = run_command("bin camera 2x2 --strip-width {first} --strip-width 32")
    expect twice.exit_code == 0 and twice == run_command("bin camera 2x2 --strip-width 32")
  })
}

test "the help shows --strip-width, which only bin takes" with scenarios {
  with_tool(() => {
    expect run_command("--help").stdout.contains("--strip-width")
    expect run_command("bin --help").stdout.contains("--strip-width N")
    expect run_command("crop camera [1:2,1:2] --strip-width 8").exit_code == 2
  })
}
