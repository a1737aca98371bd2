// What `bin` writes and refuses: for a plain camera, then a shared frame, and then a mosaic.
import server/scenarios { run_command }
import ../main { prints, quadrants, stops, with_tool }

test "bin writes a layout, or says why it can't" with scenarios {
  with_tool(() => {
    expect run_command("bin camera 2x4") == prints("""
      picture [1:2048,1:4096]
      binning 2x4
      readout left DATASEC=[1:512,1:1024] BIASSEC=[513:528,1:1024] DETSEC=[1:1024,1:4096]
      readout right DATASEC=[1:512,1:1024] BIASSEC=[513:528,1:1024] DETSEC=[2048:1025,1:4096]
      """)
    expect run_command("bin camera 3x1") == stops(
      1,
      "that binning would combine pixel 1024,1 of readout left with pixel 1025,1 of readout right",
    )
    expect run_command("bin camera 1x3")
      == stops(1, "the picture's 2048x4096 pixels don't divide into blocks of 1x3")
    expect run_command("bin camera 0x1").exit_code == 2
  })
}

test "a binned layout is binned again, with each readout's blocks on its own data" with scenarios {
  with_tool(() => {
    input = """
      binning 2x1
      readout a DATASEC=[6:65,1:20] BIASSEC=[5:1,1:20] DETSEC=[1:120,1:20]
      readout b DATASEC=[1:30,1:20] BIASSEC=[32:42,1:20] DETSEC=[180:121,1:20]
      """
    expect run_command("bin - 3x2", input: input) == prints("""
      picture [1:180,1:20]
      binning 6x2
      readout a DATASEC=[2:21,1:10] BIASSEC=[1:1,1:10] DETSEC=[1:120,1:20]
      readout b DATASEC=[1:10,1:10] BIASSEC=[12:14,1:10] DETSEC=[180:121,1:20]
      """)
  })
}

test "after a crop, blocks begin at the window's corner" with scenarios {
  with_tool(() => {
    aligned = run_command("crop camera [1019:1027,2:4]").stdout
    expect run_command("bin - 3x3", input: aligned) == prints("""
      picture [1019:1027,2:4]
      binning 3x3
      readout left DATASEC=[1:2,1:1] BIASSEC=[3:12,1:1] DETSEC=[1019:1024,2:4]
      readout right DATASEC=[1:1,1:1] BIASSEC=[2:11,1:1] DETSEC=[1027:1025,2:4]
      """)
    shifted = run_command("crop camera [1020:1027,1:2]").stdout
    expect run_command("bin - 2x2", input: shifted) == stops(
      1,
      "that binning would combine pixel 1024,1 of readout left with pixel 1025,1 of readout right",
    )
  })
}

test "bin puts a shared frame on one grid, or names two readouts that it can't" with scenarios {
  with_tool(() => {
    expect run_command("bin - 2x4", input: quadrants) == prints("""
      picture [1:200,1:200]
      binning 2x4
      frame shared
      readout ll DATASEC=[1:50,1:25] BIASSEC=[51:55,1:25] DETSEC=[1:100,1:100]
      readout lr DATASEC=[110:61,1:25] BIASSEC=[56:60,1:25] DETSEC=[200:101,1:100]
      readout ul DATASEC=[1:50,50:26] BIASSEC=[51:55,26:50] DETSEC=[1:100,200:101]
      readout ur DATASEC=[110:61,50:26] BIASSEC=[56:60,26:50] DETSEC=[200:101,200:101]
      """)

    touching_strips = """
      frame shared
      readout left DATASEC=[1:100,1:40] BIASSEC=[101:110,1:40] DETSEC=[1:100,1:40]
      readout right DATASEC=[220:121,1:40] BIASSEC=[111:120,1:40] DETSEC=[200:101,1:40]
      """
    expect run_command("bin - 4x4", input: touching_strips)
      == stops(1, "that binning would combine raw pixels of readouts left and right")

    shifted = """
      frame shared
      readout left DATASEC=[1:100,1:40] BIASSEC=[101:104,1:40] DETSEC=[1:100,1:40]
      readout right DATASEC=[106:205,1:40] BIASSEC=[206:209,1:40] DETSEC=[200:101,1:40]
      """
    expect run_command("bin - 2x2", input: shifted) == stops(
      1,
      "that binning's blocks line up with the data of readout left, "
        + "and the data of readout right doesn't begin at the edge of one",
    )
  })
}

test "bin works on each chip by itself, and names one that doesn't divide" with scenarios {
  with_tool(() => {
    one_frame = """
      chip west [1:200,1:100]
      chip east [461:262,100:1]
      frame shared
      readout w DATASEC=[1:200,1:100] BIASSEC=[401:416,1:100] DETSEC=[1:200,1:100]
      readout e DATASEC=[400:201,1:100] BIASSEC=[417:432,1:100] DETSEC=[461:262,100:1]
      """
    expect run_command("bin - 4x2", input: one_frame) == prints("""
      picture [1:461,1:100]
      binning 4x2
      frame shared
      chip west [1:200,1:100]
      chip east [461:262,100:1]
      readout w DATASEC=[1:50,1:50] BIASSEC=[101:104,1:50] DETSEC=[1:200,1:100]
      readout e DATASEC=[100:51,1:50] BIASSEC=[105:108,1:50] DETSEC=[461:262,100:1]
      """)

    cut = """
      picture [1:459,1:100]
      chip west [1:200,1:100]
      chip east [461:262,100:1]
      readout w1 DATASEC=[1:100,1:100] BIASSEC=[101:116,1:100] DETSEC=[1:100,1:100]
      readout w2 DATASEC=[1:100,1:100] BIASSEC=[101:116,1:100] DETSEC=[200:101,1:100]
      readout e1 DATASEC=[1:98,1:100] DETSEC=[459:362,100:1]
      readout e2 DATASEC=[1:100,1:100] BIASSEC=[101:116,1:100] DETSEC=[262:361,100:1]
      """
    expect run_command("bin - 4x4", input: cut)
      == stops(1, "chip east's 198x100 pixels in the picture don't divide into blocks of 4x4")
  })
}
