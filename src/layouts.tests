test "comments, padding, any order and Windows line ends are accepted" {
  lines = [
    "\u{feff}# A camera",
    "## binning 4x4 # was tried",
    "",
    "readout\tleft  DETSEC=[1:4,1:6] DATASEC = [ 1: 2, 1: 2]  BIASSEC=[3:4,1:2]  # the first",
    "  binning 2x3",
    "picture [1:9, 1:7]",
  ]

  expect parse(lines.join("\r\n")).written()
    == "picture [1:9,1:7]\nbinning 2x3\n"
      + "readout left DATASEC=[1:2,1:2] BIASSEC=[3:4,1:2] DETSEC=[1:4,1:6]\n"
}

test "by default, the picture runs from 1,1 to the farthest place, and isn't binned" {
  layout = parse("""
    readout a DATASEC=[1:2,1:2] DETSEC=[8:7,3:4]
    readout b DATASEC=[1:2,1:2] DETSEC=[3:4,6:5]
    """)
  expect "{layout.picture} {layout.binning}" == "[1:8,1:6] 1x1"
}

fn complaint(text: Str) -> Text {
  _ = parse(text) catch e { return "{e.line else 0}: {e.message}" }
  "accepted"
}

const one = "readout a DATASEC=[1:2,1:2] DETSEC=[1:2,1:2]"

test "a mistake is reported with its line" {
  expect complaint("# nothing\n") == "0: there are no readouts"
  expect complaint("\n\namp a")
    == "3: a line has to begin with picture, binning, chip or readout, or be `frame shared`"
  expect complaint("{one}\n{one}") == "2: two readouts are named a"
  expect complaint("binning 1x1\nbinning 1x1") == "2: the binning is given twice"
  expect complaint("picture [1:2,1:2]\npicture [1:2,1:2]") == "2: the picture is given twice"
  expect complaint(each("picture [2:1,1:2]", "picture [1:2,2:1]"))
    == "1: the picture can't run backward"
  expect complaint(each("binning 2", "binning 0x1", "binning 2x2x2"))
    == "1: binning needs two factors, such as 2x2"
  expect complaint(each("readout", "readout DATASEC=[1:2,1:2]", "readout a=b", "readout #a"))
    == "1: a readout needs a name before its sections"
  expect complaint("readout a{each("\u{1b}", "\u{7f}", "\u{9b}", "\u{202e}")}")
    == "1: a readout's name can't have control characters"
  expect complaint("readout a DETSEC=[1:2,1:2]") == "1: readout a has no DATASEC"
  expect complaint("readout a DATASEC=[1:2,1:2]") == "1: readout a has no DETSEC"
  expect complaint("{one} DETSEC=[1:2,1:2]") == "1: DETSEC is given twice"
  expect complaint("{one} DATASEC=[1:2,1:2]") == "1: DATASEC is given twice"
  expect complaint("{one} BIASSEC=[3:3,1:2] BIASSEC=[4:4,1:2]") == "1: BIASSEC is given twice"
  expect complaint("{one} TRIMSEC=[1:2,1:2]") == "1: expected DATASEC, BIASSEC or DETSEC before ="
  expect complaint("{one} more") == "1: expected KEYWORD=[x1:x2,y1:y2]"
  expect complaint("{one} BIASSEC={each("", "[0:2,1:2]", "[3:4,1:2")}")
    == "1: BIASSEC needs a section such as [2048:1025,1:4096], counted from 1"
}

test "the frame line may be anywhere, and is written after the binning" {
  line = each("frame shared", " frame\tshared  # one image", "frame shared#")
  expect parse(each("{line}\n{one}\nbinning 1x2", "binning 1x2\r\n{one}\r\n{line}\r\n")).written()
    == "picture [1:2,1:2]\nbinning 1x2\nframe shared\n{one}\n"
  expect not parse("# frame shared\n{one}").is_frame_shared
}

test "there's one frame line at most, and it says just that the frame is shared" {
  expect complaint("frame shared\n{one}\nframe shared") == "3: the frame is given twice"
  expect complaint("frame{each("", " # shared", " own", " Shared", " shared shared", " sharedx")}")
    == "1: a frame line has to be `frame shared`"
}

test "chip lines may be anywhere, and are written in order just before the readouts" {
  text =
    "chip\tz [ 9: 5, 2:1]  # flipped\n{one}\n chip a [1:2,1:2]\nframe shared\npicture [1:2,1:2]"
  expect parse(text).written()
    == "picture [1:2,1:2]\nbinning 1x1\nframe shared\nchip z [9:5,2:1]\nchip a [1:2,1:2]\n{one}\n"
}

test "the default picture reaches the farthest place or chip, along each axis" {
  expect "{parse("{one}\nchip a [9:5,1:1]").picture}" == "[1:9,1:2]"
  expect "{parse("{one}\nchip a [1:1,7:3]").picture}" == "[1:2,1:7]"
}

test "a chip line is just a new name and a section" {
  expect complaint("chip a [1:2,1:2]\n{one}\nchip a [3:4,1:2]") == "3: two chips are named a"
  expect complaint("chip a [1:2,1:2]") == "0: there are no readouts"
  expect complaint(each("chip", "chip a=b [1:2,1:2]", "chip #a [1:2,1:2]"))
    == "1: a chip needs a name before its section"
  expect complaint("chip a\u{1b} [1:2,1:2]") == "1: a chip's name can't have control characters"
  rest = each(
    "a",
    "[1:2,1:2]",
    "a[1:2,1:2]",
    "a b [1:2,1:2]",
    "a [0:2,1:2]",
    "a DETSEC=[1:2,1:2]",
    "a [1:2,1:2] more",
    "a [1:2,1:2] [3:4,1:2]",
  )
  expect complaint("chip {rest}")
    == "1: a chip needs just a name and a section, such as east [461:262,100:1]"
}

test "a layout reads back as it was written" (
  first: Readout,
  more: [Readout],
  binning: Binning,
  picture: Section,
  is_frame_shared: Bool,
  chip_places: [Section],
) {
  var readouts = [first] + more
  for index, edit readout in readouts { readout.name = "é{index}" }
  forward = Section { x: picture.x.forward(), y: picture.y.forward() }
  chips = List.filled_by(chip_places.size, i => Chip { name: "é{i}", place: chip_places[i] })
  layout = Layout { picture: forward, binning, is_frame_shared, chips, readouts }
  expect parse(layout.written()) == layout
}

test "any name that's accepted is one plain word, and reads back" (given: Text) {
  layout = parse("readout {given} DATASEC=[1:2,1:2] DETSEC=[1:2,1:2]") catch _ { return }
  name = layout.readouts[0].name
  expect name == given.words().first()  // What follows may be its sections, and then a comment.
  expect name.char_list().all(c => c is not '\u{0}'..=' ' | '\u{7f}'..='\u{9f}' | '=' | '#')
  expect parse(layout.written()) == layout
}

// White_Space and Default_Ignorable_Code_Point above U+009F, as Unicode's own lists give them.
const invisible: List<(u32, u32)> = [
  (0xa0, 0xa0),
  (0xad, 0xad),
  (0x34f, 0x34f),
  (0x61c, 0x61c),
  (0x115f, 0x1160),
  (0x1680, 0x1680),
  (0x17b4, 0x17b5),
  (0x180b, 0x180f),
  (0x2000, 0x200f),
  (0x2028, 0x202f),
  (0x205f, 0x206f),
  (0x3000, 0x3000),
  (0x3164, 0x3164),
  (0xfe00, 0xfe0f),
  (0xfeff, 0xfeff),
  (0xffa0, 0xffa0),
  (0xfff0, 0xfff8),
  (0x1bca0, 0x1bca3),
  (0x1d173, 0x1d17a),
  (0xe0000, 0xe0fff),
]

fn expect_read_only_if_visible(c: Char, kind: Str, name: Str) {
  fields = if kind == "chip" { "[1:2,1:2]" } else { "DATASEC=[1:2,1:2] DETSEC=[3:4,1:2]" }
  answer = complaint("{one}\n{kind} {name} {fields}")
  if c is '\u{2028}' | '\u{2029}' {
    expect answer == "2: a line has to end with LF or CR LF, and no other line break"
  } else if c.is_unsafe_to_print() {
    expect answer == "2: a {kind}'s name can't have control characters"
  } else if invisible.any(((low, high)) => low <= u32(c) <= high) {
    code = Int(c).hex(4).upper_ascii()
    expect answer == "2: a {kind}'s name can't have the invisible character U+{code}"
  } else {
    expect answer == "accepted"
  }
}

test "every invisible character is refused in a name, and those next to them are read" {
  kind = each("readout", "chip")
  for (low, high) in invisible {
    for code in max(low - 1, 0xa0)..=high + 1 {
      expect_read_only_if_visible(Char(code), kind, "b{Char(code)}c")
    }
  }
}

test "any character beyond ASCII is read in a name exactly if it can be seen" (c: Char) {
  if c < '\u{a0}' { return }  // The tests above have those.
  expect_read_only_if_visible(c, each("readout", "chip"), each("{c}", "{c}b", "é{c}"))
}

test "the first invisible character is reported, and only if there's no other mistake" {
  chip = "chip a\u{e0001}\u{a0} [1:2,1:2]"
  readout = one.replace(" a ", " a\u{a0} ")
  expect complaint("\n{chip}\n{readout}")
    == "2: a chip's name can't have the invisible character U+E0001"
  expect complaint("{readout}\n{chip}\n{one}")
    == "1: a readout's name can't have the invisible character U+00A0"

  expect complaint(chip) == "0: there are no readouts"
  expect complaint("{readout} more") == "1: expected KEYWORD=[x1:x2,y1:y2]"
  expect complaint("{readout}\nbinning 2") == "2: binning needs two factors, such as 2x2"
  expect complaint("{readout}\n{readout}") == "2: two readouts are named a\u{a0}"
}

test "a comment may have invisible characters" {
  expect complaint("\u{feff}{one}#\u{a0}\u{200b}\n# readout a\u{feff}") == "accepted"
}

test "no text makes the reader panic" (start: Text, end: Text) {
  _ = complaint(each(start, "readout {start}", "{one} {start}={end}", "{one} BIASSEC={end}"))
  _ = complaint("chip {start} {end}")
}

// Every line break of Unicode's, and what a careless conversion makes of CR LF.
table Ending          | characters: Str | is_accepted: Bool {
  lf                  | "\n"            | true
  cr_lf               | "\r\n"          | true
  cr_cr_lf            | "\r\r\n"        | true
  lf_cr               | "\n\r"          | true
  cr                  | "\r"            | false
  vertical_tab        | "\u{b}"         | false
  form_feed           | "\u{c}"         | false
  next_line           | "\u{85}"        | false
  line_separator      | "\u{2028}"      | false
  paragraph_separator | "\u{2029}"      | false
}

table Comment | characters: Str {
  absent      | ""
  empty       | "#"
  worded      | "\t# 15 µm … gain=2 [e/ADU]"
}

test "every line that an editor shows is read, or else the layout is refused" (
  lines: [(Comment, Ending)],
) {
  var text = ""
  for index, (comment, ending) in lines {
    text.add("readout r{index} DATASEC=[1:2,1:2] DETSEC=[1:2,1:2]")
    text.add("{comment.characters}{ending.characters}")
  }

  text.add(one)
  if lines.find_where(((_, ending)) => not ending.is_accepted) is some(index) {
    expect complaint(text)
      == "{index + 1}: a line has to end with LF or CR LF, and no other line break"
  } else {
    expect parse(text).readouts.size == lines.size + 1
  }
}
