// The commands that map one pixel: `to-detector`, `to-raw`, `to-chip` and `from-chip`.
import server/scenarios { run_command }
import ../main { prints, stops, with_tool }

test "pixels map in both directions" with scenarios {
  with_tool(() => {
    expect run_command("to-detector camera left 1024,7") == prints("1024,7")
    expect run_command("to-detector camera right 1,7") == prints("2048,7")
    expect run_command("to-raw camera 1025,4096") == prints("right 1024,4096")

    binned = "binning 2x1\nreadout a DATASEC=[1:2,1:2] DETSEC=[4:1,1:2]"
    expect run_command("to-detector - a 1,2", input: binned) == prints("[3:4,2:2]")
    expect run_command("to-raw - 3,2", input: binned) == prints("a 1,2")

    dashed = "readout -a DATASEC=[1:2,1:2] DETSEC=[2:1,1:2]"
    expect run_command("to-raw - 1,2", input: dashed) == prints("-a 2,2")
    expect run_command("to-detector - -- -a 2,2", input: dashed) == prints("1,2")
  })
}

test "a binned raw pixel covers a forward section, even if its readout is flipped" with scenarios {
  with_tool(() => {
    input = """
      binning 2x4
      readout left DATASEC=[5:54,1:10] BIASSEC=[1:4,1:10] DETSEC=[1:100,1:40]
      readout right DATASEC=[5:54,1:10] BIASSEC=[1:4,1:10] DETSEC=[200:101,40:1]
      """
    expect run_command("to-detector - right 7,2", input: input) == prints("[195:196,33:36]")
  })
}

test "data that runs backward is mapped from its far end, and its prescan isn't" with scenarios {
  with_tool(() => {
    input = """
      readout a DATASEC=[110:11,1:20] DETSEC=[1:100,1:20]
      readout b DATASEC=[110:11,20:1] BIASSEC=[1:10,1:20] DETSEC=[200:101,1:20]
      """
    expect run_command("to-raw - 103,5", input: input) == prints("b 13,16")
    expect run_command("to-detector - b 10,5", input: input)
      == stops(1, "raw pixel 10,5 is in the calibration strip, so it isn't in the picture")
  })
}

test "a pixel that isn't in the picture is refused" with scenarios {
  with_tool(() => {
    expect run_command("to-detector camera left 1025,1")
      == stops(1, "raw pixel 1025,1 is in the calibration strip, so it isn't in the picture")
    expect run_command("to-detector camera left 1057,1")
      == stops(1, "raw pixel 1057,1 is outside the data section [1:1024,1:4096]")
    expect run_command("to-detector camera top 1,1") == stops(1, "no readout is named top")
    expect run_command("to-raw camera 2049,1")
      == stops(1, "pixel 2049,1 is outside the picture [1:2048,1:4096]")
    expect run_command("to-raw camera 0,1").exit_code == 2
  })
}

test "a sound shared frame is mapped like any other camera" with scenarios {
  with_tool(() => {
    expect run_command("to-raw shared 1025,7") == prints("right 1025,7")
    expect run_command("to-detector shared right 2048,7") == prints("2048,7")
    expect run_command("to-detector shared right 2049,7")
      == stops(1, "raw pixel 2049,7 is outside the data section [2048:1025,1:64]")
  })
}

test "to-raw tells a mosaic's dead space from what's outside its picture" with scenarios {
  with_tool(() => {
    expect run_command("to-raw mosaic 262,1") == prints("e2 1,100")
    expect run_command("to-raw mosaic 230,50") == stops(1, "pixel 230,50 is on no chip")
    expect run_command("to-raw mosaic 462,50")
      == stops(1, "pixel 462,50 is outside the picture [1:461,1:100]")
  })
}

test "a chip's own pixels map in both directions, unbinned, in the picture or not" with scenarios {
  with_tool(() => {
    expect run_command("to-chip mosaic 461,1") == prints("east 1,100")
    expect run_command("from-chip mosaic east 1,100") == prints("461,1")
    expect run_command("from-chip mosaic east 200,3") == prints("262,98")

    input = """
      picture [1:100,1:100]
      binning 2x2
      chip west [1:200,1:100]
      chip east [461:262,100:1]
      readout w1 DATASEC=[1:50,1:50] DETSEC=[1:100,1:100]
      """
    expect run_command("to-chip - 300,7", input: input) == prints("east 162,94")
    expect run_command("from-chip - east 162,94", input: input) == prints("300,7")
    expect run_command("to-chip - 4,7", input: input) == prints("west 4,7")
  })
}

test "a pixel that isn't on a chip is refused" with scenarios {
  with_tool(() => {
    expect run_command("to-chip mosaic 230,50") == stops(1, "pixel 230,50 is on no chip")
    expect run_command("to-chip camera 1,1") == stops(1, "pixel 1,1 is on no chip")
    expect run_command("from-chip mosaic e1 1,1") == stops(1, "no chip is named e1")
    for pixel in ["201,1", "1,101"] {
      expect run_command("from-chip mosaic east {pixel}")
        == stops(1, "pixel {pixel} is beyond chip east, which has 200x100 pixels")
    }

    expect run_command("from-chip mosaic east 0,1").exit_code == 2
  })
}
