// What `check` prints for a sound layout and for a broken one.
import server/scenarios { CommandResult, run_command }
import ../main { camera, mosaic, prints, with_tool }

test "check passes a sound camera, and lists a broken one's problems" with scenarios {
  with_tool(() => {
    passed = prints("ok: one picture of [1:2048,1:4096] from 2 readouts, binned 1x1")
    expect run_command("check camera") == passed
    expect run_command("check -", input: camera) == passed
    expect run_command("check broken") == CommandResult {
      exit_code: 1,
      stdout: "strip: readout a has both strip and data at raw [4:4,1:4]\n"
        + "gap: no readout covers [5:5,1:4]\n",
    }
  })
}

test "check reports the picture and the binning that it was given" with scenarios {
  with_tool(() => {
    input = "picture [3:6,2:4]\nbinning 2x3\nreadout a DATASEC=[1:2,1:1] DETSEC=[6:3,2:4]"
    expect run_command("check -", input: input)
      == prints("ok: one picture of [3:6,2:4] from 1 readout, binned 2x3")
  })
}

test "check lists each readout's own faults, then the overlaps, and then the gaps" with scenarios {
  with_tool(() => {
    input = """
      picture [1:20,1:20]
      readout a DATASEC=[1:10,1:10] BIASSEC=[12:10,1:10] DETSEC=[1:10,1:10]
      readout b DATASEC=[1:10,1:9] DETSEC=[21:12,1:10]
      readout c DATASEC=[1:6,1:6] DETSEC=[8:13,15:10]
      """
    expect run_command("check -", input: input) == CommandResult {
      ..prints("""
        strip: readout a has both strip and data at raw [10:10,1:10]
        size: readout b has 10x9 pixels of data, binned 1x1, for a place of 10x10
        outside: readout b at [21:12,1:10] leaves the picture [1:20,1:20]
        overlap: readouts a and c both cover [8:10,10:10], and c overlaps 1 more before it
        gap: no readout covers [11:11,1:9]
        gap: no readout covers [1:7,11:15]
        gap: no readout covers [14:20,11:15]
        gap: no readout covers [1:20,16:20]
        """),
      exit_code: 1,
    }
  })
}

test "check passes a sound shared frame like any other camera" with scenarios {
  with_tool(() => {
    expect run_command("check shared")
      == prints("ok: one picture of [1:2048,1:64] from 2 readouts, binned 1x1")
  })
}

test "check lists a shared frame's clashes last" with scenarios {
  with_tool(() => {
    input = """
      frame shared
      readout left DATASEC=[1:100,1:50] BIASSEC=[101:112,1:50] DETSEC=[1:100,1:50]
      readout mid DATASEC=[111:210,1:50] BIASSEC=[211:220,1:50] DETSEC=[101:200,1:50]
      readout right DATASEC=[100:1,1:50] BIASSEC=[101:120,1:50] DETSEC=[301:202,1:50]
      """
    expect run_command("check -", input: input) == CommandResult {
      exit_code: 1,
      stdout: "gap: no readout covers [201:201,1:50]\n"
        + "frame: the strip of left and the data of mid share raw [111:112,1:50]\n"
        + "frame: the data of left and the data of right share raw [1:100,1:50]\n",
    }
  })
}

test "check passes a mosaic, and counts the chips that the picture meets" with scenarios {
  with_tool(() => {
    passed = prints("ok: one picture of [1:461,1:100] from 4 readouts on 2 chips, binned 1x1")
    expect run_command("check mosaic") == passed
    with_far_chip = concat([mosaic, "picture [1:461,1:100]\nchip far [523:622,1:100]"])
    expect run_command("check -", input: with_far_chip) == passed

    cut = "picture [1:5,1:2]\nchip a [9:3,1:4]\nreadout a DATASEC=[1:3,1:2] DETSEC=[3:5,1:2]"
    expect run_command("check -", input: cut)
      == prints("ok: one picture of [1:5,1:2] from 1 readout on 1 chip, binned 1x1")
  })
}

test "check lists a mosaic's chip problems, and then each chip's gaps" with scenarios {
  with_tool(() => {
    input = """
      readout w1 DATASEC=[1:100,1:100] DETSEC=[1:100,1:100]
      readout e1 DATASEC=[1:210,1:50] DETSEC=[461:252,100:51]
      chip north [1:200,121:220]
      chip west [1:200,1:100]
      chip east [461:262,100:1]
      chip guide [200:191,130:91]
      """
    expect run_command("check -", input: input) == CommandResult {
      exit_code: 1,
      stdout: "chip: chips north and guide both cover [191:200,121:130]\n"
        + "chip: readout e1 at [461:252,100:51] isn't within one chip\n"
        + "gap: no readout covers [1:200,121:220] on chip north\n"
        + "gap: no readout covers [101:200,1:100] on chip west\n"
        + "gap: no readout covers [262:461,1:50] on chip east\n"
        + "gap: no readout covers [191:200,91:130] on chip guide\n",
    }
  })
}

test "only the ok line shows that a file is cut short, or that a whole chip is lost"
    with scenarios {
  with_tool(() => {
    half = "readout left DATASEC=[1:1024,1:4096] DETSEC=[1:1024,1:4096]"
    expect run_command("check -", input: half)
      == prints("ok: one picture of [1:1024,1:4096] from 1 readout, binned 1x1")
    expect run_command("check -", input: "picture [1:2048,1:4096]\n{half}")
      == CommandResult { exit_code: 1, stdout: "gap: no readout covers [1025:2048,1:4096]\n" }

    without_east = """
      picture [1:461,1:100]
      chip west [1:200,1:100]
      readout w DATASEC=[1:200,1:100] DETSEC=[1:200,1:100]
      """
    expect run_command("check -", input: without_east)
      == prints("ok: one picture of [1:461,1:100] from 1 readout on 1 chip, binned 1x1")
  })
}
