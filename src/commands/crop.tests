// What `crop` writes and refuses: for a plain camera, then a shared frame, and then a mosaic.
import server/scenarios { CommandResult, run_command }
import ../main { mosaic, prints, quadrants, shared_frame, stops, with_tool }

test "crop writes a layout, and leaves out a readout that the window misses" with scenarios {
  with_tool(() => {
    expect run_command("crop camera [1001:1100,201:300]") == prints("""
      picture [1001:1100,201:300]
      binning 1x1
      readout left DATASEC=[1:24,1:100] BIASSEC=[25:56,1:100] DETSEC=[1001:1024,201:300]
      readout right DATASEC=[1:76,1:100] BIASSEC=[77:108,1:100] DETSEC=[1100:1025,201:300]
      """)
    expect run_command("crop camera [1025:1025,1:1]") == prints("""
      picture [1025:1025,1:1]
      binning 1x1
      readout right DATASEC=[1:1,1:1] BIASSEC=[2:33,1:1] DETSEC=[1025:1025,1:1]
      """)
  })
}

test "crop refuses a bad window, and warns of a lost strip" with scenarios {
  with_tool(() => {
    expect run_command("crop camera [1:2049,1:9]")
      == stops(1, "the window [1:2049,1:9] leaves the picture [1:2048,1:4096]")
    expect run_command("crop camera [9:1,1:9]")
      == stops(1, "the window [9:1,1:9] runs backward, and a crop can't flip the detector")
    expect run_command("crop camera [1:9]").exit_code == 2

    short_strip = "readout a DATASEC=[1:4,1:4] BIASSEC=[5:6,1:2] DETSEC=[1:4,1:4]"
    expect run_command("crop - [1:4,3:4]", input: short_strip) == CommandResult {
      stdout: "picture [1:4,3:4]\nbinning 1x1\nreadout a DATASEC=[1:4,1:2] DETSEC=[1:4,3:4]\n",
      stderr: "sections: warning: nothing is left of readout a's calibration strip\n",
    }
  })
}

test "a crop keeps a prescan, and loses a strip that lies beside skipped rows" with scenarios {
  with_tool(() => {
    input = """
      readout low DATASEC=[9:108,1:50] BIASSEC=[1:8,1:50] DETSEC=[1:100,1:50]
      readout high DATASEC=[9:108,1:50] BIASSEC=[111:120,1:20] DETSEC=[1:100,100:51]
      readout side DATASEC=[1:40,1:100] DETSEC=[140:101,1:100]
      """
    expect run_command("crop - [21:60,41:70]", input: input) == CommandResult {
      ..prints("""
        picture [21:60,41:70]
        binning 1x1
        readout low DATASEC=[9:48,1:10] BIASSEC=[1:8,1:10] DETSEC=[21:60,41:50]
        readout high DATASEC=[9:48,1:20] DETSEC=[21:60,70:51]
        """),
      stderr: "sections: warning: nothing is left of readout high's calibration strip\n",
    }
  })
}

test "crop refuses a window that splits a binned pixel, and names its readout" with scenarios {
  with_tool(() => {
    input = """
      binning 2x4
      readout left DATASEC=[5:54,1:10] BIASSEC=[1:4,1:10] DETSEC=[1:100,1:40]
      readout right DATASEC=[5:54,1:10] BIASSEC=[1:4,1:10] DETSEC=[200:101,40:1]
      """
    expect run_command("crop - [1:101,1:40]", input: input)
      == stops(1, "the window would split pixels of readout right, which are binned 2x4")
  })
}

test "crop closes up a shared frame as a whole" with scenarios {
  with_tool(() => {
    expect run_command("crop shared [1001:1100,1:64]") == prints("""
      picture [1001:1100,1:64]
      binning 1x1
      frame shared
      readout left DATASEC=[1:24,1:64] BIASSEC=[101:132,1:64] DETSEC=[1001:1024,1:64]
      readout right DATASEC=[100:25,1:64] BIASSEC=[133:164,1:64] DETSEC=[1100:1025,1:64]
      """)
    expect run_command("crop - [76:125,91:130]", input: quadrants) == prints("""
      picture [76:125,91:130]
      binning 1x1
      frame shared
      readout ll DATASEC=[1:25,1:10] BIASSEC=[26:35,1:10] DETSEC=[76:100,91:100]
      readout lr DATASEC=[70:46,1:10] BIASSEC=[36:45,1:10] DETSEC=[125:101,91:100]
      readout ul DATASEC=[1:25,40:11] BIASSEC=[26:35,11:40] DETSEC=[76:100,130:101]
      readout ur DATASEC=[70:46,40:11] BIASSEC=[36:45,11:40] DETSEC=[125:101,130:101]
      """)
  })
}

test "a shared frame keeps the strip's columns of a readout that's left out" with scenarios {
  with_tool(() => {
    expect run_command("crop - [151:200,181:200]", input: quadrants) == prints("""
      picture [151:200,181:200]
      binning 1x1
      frame shared
      readout ur DATASEC=[70:21,20:1] BIASSEC=[11:20,1:20] DETSEC=[200:151,200:181]
      """)
  })
}

test "a shared frame keeps a row that any readout has in the window" with scenarios {
  with_tool(() => {
    side_by_side = """
      frame shared
      readout lower DATASEC=[1:100,1:50] BIASSEC=[101:110,1:50] DETSEC=[1:100,1:50]
      readout upper DATASEC=[111:210,1:50] BIASSEC=[211:220,1:50] DETSEC=[1:100,100:51]
      """
    expect run_command("crop - [11:30,41:80]", input: side_by_side) == prints("""
      picture [11:30,41:80]
      binning 1x1
      frame shared
      readout lower DATASEC=[1:20,21:30] BIASSEC=[21:30,1:30] DETSEC=[11:30,41:50]
      readout upper DATASEC=[31:50,1:30] BIASSEC=[51:60,1:30] DETSEC=[11:30,80:51]
      """)
  })
}

test "a strip is lost with the columns of another readout's data" with scenarios {
  with_tool(() => {
    input = """
      frame shared
      readout a DATASEC=[1:4,1:2] BIASSEC=[5:8,3:3] DETSEC=[1:4,1:2]
      readout b DATASEC=[5:8,1:2] DETSEC=[5:8,1:2]
      """
    expect run_command("crop - [1:4,1:2]", input: input) == CommandResult {
      stdout: "picture [1:4,1:2]\nbinning 1x1\nframe shared\n"
        + "readout a DATASEC=[1:4,1:2] DETSEC=[1:4,1:2]\n",
      stderr: "sections: warning: nothing is left of readout a's calibration strip\n",
    }
  })
}

test "a strip that loses only some of its columns in that way gets no warning" with scenarios {
  with_tool(() => {
    input = """
      frame shared
      readout a DATASEC=[1:100,1:50] BIASSEC=[101:132,1:50] DETSEC=[1:100,1:50]
      readout b DATASEC=[33:132,51:100] BIASSEC=[1:32,51:100] DETSEC=[1:100,51:100]
      """
    expect run_command("crop - [1:70,1:100]", input: input) == prints("""
      picture [1:70,1:100]
      binning 1x1
      frame shared
      readout a DATASEC=[1:70,1:50] BIASSEC=[101:102,1:50] DETSEC=[1:70,1:50]
      readout b DATASEC=[33:102,51:100] BIASSEC=[1:32,51:100] DETSEC=[1:70,51:100]
      """)
  })
}

test "without its frame line, a shared frame passes alike and is cropped otherwise" with scenarios {
  with_tool(() => {
    input = shared_frame.replace("frame shared", "")
    expect run_command("check -", input: input) == run_command("check shared")
    expect run_command("crop - [1001:1100,1:64]", input: input) == prints("""
      picture [1001:1100,1:64]
      binning 1x1
      readout left DATASEC=[1:24,1:64] BIASSEC=[1049:1080,1:64] DETSEC=[1001:1024,1:64]
      readout right DATASEC=[1100:1025,1:64] BIASSEC=[1133:1164,1:64] DETSEC=[1100:1025,1:64]
      """)
  })
}

test "a mosaic's crop may begin or end in dead space, and keeps every chip" with scenarios {
  with_tool(() => {
    far = """
      chip far [523:622,1:100]
      readout far DATASEC=[1:100,1:100] BIASSEC=[101:116,1:100] DETSEC=[523:622,1:100]
      """
    expect run_command("crop - [151:500,11:20]", input: concat([mosaic, far])) == prints("""
      picture [151:500,11:20]
      binning 1x1
      chip west [1:200,1:100]
      chip east [461:262,100:1]
      chip far [523:622,1:100]
      readout w2 DATASEC=[1:50,1:10] BIASSEC=[51:66,1:10] DETSEC=[200:151,11:20]
      readout e1 DATASEC=[1:100,1:10] BIASSEC=[101:116,1:10] DETSEC=[461:362,20:11]
      readout e2 DATASEC=[1:100,1:10] BIASSEC=[101:116,1:10] DETSEC=[262:361,20:11]
      """)
    expect run_command("crop mosaic [201:262,1:1]") == prints("""
      picture [201:262,1:1]
      binning 1x1
      chip west [1:200,1:100]
      chip east [461:262,100:1]
      readout e2 DATASEC=[1:1,1:1] BIASSEC=[2:17,1:1] DETSEC=[262:262,1:1]
      """)
  })
}

test "crop refuses a window that meets no chip" with scenarios {
  with_tool(() => {
    expect run_command("crop mosaic [201:261,1:100]")
      == stops(1, "the window [201:261,1:100] meets no chip")
    expect run_command("crop mosaic [201:261,1:101]")
      == stops(1, "the window [201:261,1:101] leaves the picture [1:461,1:100]")
  })
}
