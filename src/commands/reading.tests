// How a layout that can't be read is reported.
import server/scenarios { run_command }
import ../main { mosaic, stops, with_tool }

test "input that can't be read exits with 2" with scenarios {
  with_tool(() => {
    expect run_command("check none") == stops(2, "none: no such file or folder")
    expect run_command("check -") == stops(2, "there are no readouts")
    expect run_command("check -", input: [0xff]) == stops(2, "the layout isn't UTF-8 text")
    expect run_command("check -", input: "\nreadout a")
      == stops(2, "line 2: readout a has no DATASEC")
    expect run_command("check").exit_code == 2
  })
}

test "a mistake in a frame line or a chip line is reported with its line" with scenarios {
  with_tool(() => {
    expect run_command("check -", input: "frame")
      == stops(2, "line 1: a frame line has to be `frame shared`")
    expect run_command("check -", input: concat([mosaic, "chip west [500:501,1:2]"]))
      == stops(2, "line 8: two chips are named west")
  })
}

test "a comment doesn't hide the readouts after a bare CR" with scenarios {
  with_tool(() => {
    overlapping = "readout a DATASEC=[1:2,1:2] DETSEC=[1:2,1:2]  # left\r"
      + "readout b DATASEC=[1:2,1:2] DETSEC=[2:3,1:2]  # right\r"
    expect run_command("check -", input: overlapping)
      == stops(2, "line 1: a line has to end with LF or CR LF, and no other line break")
  })
}

test "a name with a character that can't be seen can't be read" with scenarios {
  with_tool(() => {
    twins = """
      readout left DATASEC=[1:10,1:10] DETSEC=[1:10,1:10]
      readout left\u{a0} DATASEC=[1:10,1:10] DETSEC=[11:20,1:10]
      """
    expect run_command("check -", input: twins)
      == stops(2, "line 2: a readout's name can't have the invisible character U+00A0")

    chip = "chip we\u{200b}st [1:10,1:10]\nreadout a DATASEC=[1:10,1:10] DETSEC=[1:10,1:10]"
    expect run_command("to-chip - 1,1", input: chip)
      == stops(2, "line 1: a chip's name can't have the invisible character U+200B")
  })
}

test "a later mistake is reported in place of a name's invisible character" with scenarios {
  with_tool(() => {
    input = "readout left\u{a0} DATASEC=[1:10,1:10] DETSEC=[1:10,1:10]\nbinning 2\n"
    expect run_command("check -", input: input)
      == stops(2, "line 2: binning needs two factors, such as 2x2")
  })
}
