import ./binning { BinRefusal, pair }

// Returns the new strips, with a dash for a readout that has none, or the refusal.
fn strips_of(text: Str, x: Int, y: Int, width: Int) -> Text {
  camera = cameras.assemble(layouts.parse(text))
  exposure = bin_to_width(camera, Binning { x, y }, width) catch e {
    return match e {
      BinRefusal(reason) => reason.message()
      WidthRefusal(reason) => reason.message()
    }
  }

  exposure.layout.readouts
    .map(readout => if readout.strip is some(strip) { "{strip}" } else { "-" })
    .join(" ")
}

// One readout, with room for a strip on every side of its data.
fn single(strip: Str) -> Text {
  "readout a DATASEC=[9:16,3:6] BIASSEC={strip} DETSEC=[1:8,1:4]"
}

fn not_last(name: Str) -> Text {
  "that width can't be given to readout {name}, because its strip doesn't come last"
}

test "a strip keeps its lowest binned column and its binned rows, and grows or shrinks" {
  (width, last) = each((1, 10), (2, 11), (3, 12), (40, 49))
  expect strips_of(single("[18:24,6:3]"), 2, 2, width) == "[10:{last},3:2]"
}

test "a strip runs as it did before the binning, and forward if it had one column" {
  expect strips_of(single("[24:17,3:6]"), 2, 1, 3) == "[11:9,3:6]"
  expect strips_of(single("[18:17,3:6]"), 2, 1, 3) == "[11:9,3:6]"
  expect strips_of(single("[17:17,6:3]"), 1, 1, 3) == "[17:19,6:3]"
}

test "a strip that's lost along either axis stays lost, whatever the width" {
  lost = single(each("[18:19,3:6]", "[17:24,4:5]"))
  expect strips_of(lost, 2, 2, each(1, 8, Int.max_value())) == "-"
}

test "a strip may end at the largest column, and no further" {
  top = Int.max_value()
  expect strips_of(single("[1:{top},7:8]"), 1, 1, top) == "[1:{top},7:8]"
  expect strips_of(single("[1:2,7:8]"), 2, 1, top) == not_last("a")
  expect strips_of(single("[20:17,3:6]"), 2, 1, top - 8) == "[{top}:9,3:6]"

  // A prescan would overlap its data too.
  expect strips_of(single(each("[20:17,3:6]", "[3:4,3:6]")), 2, 1, top)
    == "that width would take the strip of readout a past column {top}"
  expect strips_of(single("[20:17,3:6]"), 2, 1, top - 7).starts_with("that width would take")
}

test "a prescan keeps its binned width, and is told if it would run into its data" {
  expect strips_of(single("[1:8,3:6]"), 2, 2, 4) == "[1:4,2:3]"
  expect strips_of(single("[1:6,3:6]"), 2, 2, each(2, 4)) == not_last("a")
  expect strips_of(single("[1:8,3:6]"), 2, 2, 5)
    == "that width would give readout a both strip and data at raw [5:5,2:3]"
  expect strips_of(single("[8:1,5:8]"), 2, 2, 20)
    == "that width would give readout a both strip and data at raw [5:8,3:3]"
}

test "a strip in other rows only comes last if all its columns are beyond its data's" {
  expect strips_of(single(each("[1:8,1:2]", "[9:16,7:8]", "[20:15,7:8]")), 2, 2, 20)
    == not_last("a")
  expect strips_of(single("[17:20,7:8]"), 2, 2, 20) == "[9:28,4:4]"

  // The binning drops the one column that this strip has in common with its data.
  expect strips_of(single("[16:20,7:8]"), 1, 2, 20) == not_last("a")
  expect strips_of(single("[16:20,7:8]"), 2, 2, 20) == "[9:28,4:4]"
}

test "in a shared frame, a strip may not grow towards another readout, or into it" {
  strips = pair("DATASEC=[1:4,1:4] BIASSEC=[9:12,1:4]", "DATASEC=[5:8,1:4] BIASSEC=[15:16,1:4]")
  expect strips_of(strips, 2, 2, 2) == "[5:6,1:2] [8:9,1:2]"
  expect strips_of(strips, 2, 2, 3) == not_last("a")
  expect strips_of(strips, 2, 2, 4)
    == "that width would make the strip of a and the strip of b share raw [8:8,1:2]"
  expect strips_of(strips.replace("frame shared", ""), 2, 2, 4) == "[5:8,1:2] [8:11,1:2]"

  expect strips_of(pair("DATASEC=[1:4,1:4] BIASSEC=[5:6,1:4]", "DATASEC=[7:10,1:4]"), 2, 2, 2)
    == "that width would make the strip of a and the data of b share raw [4:4,1:2]"
  expect strips_of(pair("DATASEC=[3:6,1:4]", "DATASEC=[7:10,1:4] BIASSEC=[1:2,1:4]"), 2, 2, 2)
    == "that width would make the data of a and the strip of b share raw [2:2,1:2]"
}

test "in a shared frame, only what's at a higher column in a strip's own rows follows it" {
  a = "DATASEC=[1:4,1:4] BIASSEC=[5:6,4:3]"
  expect strips_of(pair(a, "DATASEC=[9:12,{each("4:7", "1:4")}]"), 1, 1, 1) == not_last("a")
  expect strips_of(pair(a, "DATASEC=[1:4,5:8] BIASSEC=[9:9,1:3]"), 1, 1, 1) == not_last("a")
  expect strips_of(pair(a, "DATASEC=[9:12,5:8] BIASSEC=[13:14,1:2]"), 1, 1, 1)
    == "[5:5,4:3] [13:13,1:2]"
}

test "the first strip that would change and doesn't come last is named" {
  prescans = pair("DATASEC=[15:18,1:4] BIASSEC=[11:14,1:4]", "DATASEC=[5:8,1:4] BIASSEC=[1:2,1:4]")
  expect strips_of(prescans, 1, 1, 1) == not_last("a")
  expect strips_of(prescans, 1, 1, 4) == not_last("b")
}

test "a strip that the binning dropped is in nobody's way" {
  strips = pair("DATASEC=[1:4,1:4] BIASSEC=[9:10,1:4]", "DATASEC=[5:8,1:4] BIASSEC=[11:11,1:4]")
  expect strips_of(strips, 2, 2, 4) == "[5:8,1:2] -"
}

test "the binning's refusals come first, then each readout's own, and then the frame's" {
  strips = pair("DATASEC=[1:4,1:4] BIASSEC=[5:6,1:4]", "DATASEC=[13:16,1:4] BIASSEC=[7:10,1:4]")
  expect strips_of(strips, 4, 1, each(1, Int.max_value()))
    == "that binning would combine raw pixels of readouts a and b"
  expect strips_of(strips, 2, 1, 4)
    == "that width would give readout b both strip and data at raw [7:7,1:4]"
  expect strips_of(strips, 2, 1, Int.max_value())
    .starts_with("that width would take the strip of readout a")
}

test "a strip that doesn't come last is the last reason to refuse, even for an earlier readout" {
  early = "DATASEC=[1:4,1:4] BIASSEC=[1:4,5:5]"
  expect strips_of(pair(early, "DATASEC=[9:12,1:4] BIASSEC=[7:8,1:4]"), 1, 1, 3)
    == "that width would give readout b both strip and data at raw [9:9,1:4]"
  expect strips_of(pair(early, "DATASEC=[6:9,5:8]"), 1, 1, 6)
    == "that width would make the strip of a and the data of b share raw [6:6,5:5]"
}
