// A camera as its builder describes it, before anything is checked, and the text form of that.

import unicode
import ./axes { Axis }
import ./sections { Pixel, Position, Section, Span, parse_pair, parse_section, spelled_pair }

pub data Readout {
  name: Text,
  data_section: Section,  // DATASEC, in the readout's raw image
  strip: Section?,        // BIASSEC, in the same image
  place: Section,         // DETSEC, always in unbinned detector pixels
}

// One chip of a mosaic. Its own pixel 1,1 is at the first number of each range of its place.
pub data Chip { name: Text, place: Section }

// How many detector pixels make one raw pixel, along each axis.
pub data Binning { x: Position, y: Position }

pub const unbinned = Binning { x: 1, y: 1 }

pub data Layout {
  picture: Section,  // the part of the detector that the readouts have to cover
  binning: Binning,
  is_frame_shared: Bool,  // whether all the readouts are in one raw image, or each has its own
  chips: List<Chip>,      // empty unless the camera is a mosaic
  readouts: List<Readout>,
}

pub fn Layout.is_mosaic(self) -> Bool { not @chips.is_empty() }

// The pixel is in the picture, and isn't in a mosaic's dead space.
pub spec fn Layout.is_live(self, pixel: Pixel) -> Bool {
  @picture.has(pixel) and (@chips.size == 0 or any chip in @chips { chip.place.has(pixel) })
}

// A chip's part of the picture, or the whole picture of a camera that isn't a mosaic.
pub data Region { chip: Text?, section: Section }

pub spec fn Layout.has_region(self, region: Region) -> Bool {
  if @chips.size == 0 {
    region.chip is none and region.section == @picture
  } else {
    any chip in @chips {
      region.chip == chip.name
        and chip.place.meets(@picture)
        and region.section == chip.place.common(@picture)
    }
  }
}

// These are in the chips' order. A chip that's outside the picture has none.
pub fn Layout.regions(self) -> List<Region> {
  claim every region: Region { result.has(region) == @has_region(region) }
  claim every pixel: Pixel {
    result.any(region => region.section.has(pixel)) == @is_live(pixel)
  }

  if not @is_mosaic() { return [Region { chip: none, section: @picture }] }
  @chips
    .filter(chip => chip.place.meets(@picture))
    .map(chip => Region { chip: chip.name, section: chip.place.common(@picture) })
}

pub spec fn have_distinct_names(readouts: [Readout]) -> Bool {
  every later in 0..readouts.size {
    every earlier in 0..later { readouts[earlier].name != readouts[later].name }
  }
}

spec fn have_distinct_chip_names(chips: [Chip]) -> Bool {
  every later in 0..chips.size {
    every earlier in 0..later { chips[earlier].name != chips[later].name }
  }
}

// What the reader asks of a layout as a whole, so one that's written has to have it too.
pub spec fn Layout.is_well_formed(self) -> Bool {
  @readouts.size > 0 and have_distinct_names(@readouts) and have_distinct_chip_names(@chips)
}

pub fn Readout.x_axis(self, binning: Binning) -> Axis {
  Axis { data_span: @data_section.x, place: @place.x, factor: binning.x }
}

pub fn Readout.y_axis(self, binning: Binning) -> Axis {
  Axis { data_span: @data_section.y, place: @place.y, factor: binning.y }
}

// There's a strip only if something is left of it along both axes.
pub fn readout_from_axes(name: Str, x: Axis, y: Axis, strip_x: Span?, strip_y: Span?) -> Readout {
  Readout {
    name,
    data_section: Section { x: x.data_span, y: y.data_span },
    strip: if strip_x is some(columns) and strip_y is some(rows) {
      Section { x: columns, y: rows }
    } else {
      none
    },
    place: Section { x: x.place, y: y.place },
  }
}

pub fn Readout.is_on_strip(self, raw: Pixel) -> Bool {
  // The claims about strips use this function too, so it needs one of its own.
  claim result
    == if @strip is some(strip) { strip.x.has(raw.x) and strip.y.has(raw.y) } else { false }

  @strip is some(strip) and strip.has(raw)
}

// This raw pixel holds the light that fell on this pixel of the detector.
pub spec fn Readout.shows(self, binning: Binning, raw: Pixel, detector: Pixel) -> Bool {
  // The axes are written out, so that a slip in `x_axis` or `y_axis` can't change this.
  across = Axis { data_span: @data_section.x, place: @place.x, factor: binning.x }
  up = Axis { data_span: @data_section.y, place: @place.y, factor: binning.y }
  across.shows(raw.x, detector.x) and up.shows(raw.y, detector.y)
}

// Each range runs the way that it did in the original.
pub spec fn Readout.keeps_directions(self, original: Readout) -> Bool {
  @data_section.runs_like(original.data_section)
    and @place.runs_like(original.place)
    and if @strip is some(strip) { original.strip is some(was) and strip.runs_like(was) }
}

pub spec fn Chip.has_own(self, own: Pixel) -> Bool {
  own.x <= @place.x.size() and own.y <= @place.y.size()
}

// What a chip's line means: this pixel of its own lies at this pixel of the detector.
pub spec fn Chip.puts(self, own: Pixel, detector: Pixel) -> Bool {
  @place.has(detector)
    and own.x == (detector.x - @place.x.first).abs() + 1
    and own.y == (detector.y - @place.y.first).abs() + 1
}

pub data Malformed { line: Int?, message: Text }

// A mistake in one line, whose number isn't known yet.
type Mistake { message: Text }

fn mistake(message: Str) -> Mistake { Mistake { message } }

pub fn parse_binning(text: Str) -> Binning? {
  claim every binning: Binning {
    if text == spelled_pair(binning.x, 'x', binning.y) { result == binning }
  }

  (x, y) = try parse_pair(text, 'x')
  Binning { x, y }
}

pub Binning is Shown {
  fn text(self) -> Text {
    claim result == spelled_pair(@x, 'x', @y)

    "{@x}x{@y}"
  }
}

pub Binning is FromText {
  misfit = "must be two factors from 1 up, such as 2x2"

  fn read(text: Str) -> Binning? {
    claim every binning: Binning {
      if text == spelled_pair(binning.x, 'x', binning.y) { result == binning }
    }

    parse_binning(text)
  }
}

fn read_section(keyword: Str, text: Str) -> Section {
  parse_section(text)
    else fail mistake("{keyword} needs a section such as [2048:1025,1:4096], counted from 1")
}

fn read_picture(text: Str) -> Section {
  picture = read_section("picture", text)
  if picture.is_flipped() { fail mistake("the picture can't run backward") }
  picture
}

fn first_word(text: Str) -> (Str, Str) {
  trimmed = text.trim()
  word = trimmed.words().first() else ""
  (word, trimmed[word.size..])
}

// Returns the name that begins a readout or a chip, and the rest of its line.
fn read_name(text: Str, kind: Str, followed_by: Str) -> (Str, Str) {
  (name, rest) = first_word(text)
  if name.is_empty() or name.has('=') { fail mistake("a {kind} needs a name before {followed_by}") }
  if name.char_list().any(c => c.is_unsafe_to_print()) {
    fail mistake("a {kind}'s name can't have control characters")
  }

  (name, rest)
}

fn read_chip(text: Str) -> Chip {
  (name, rest) = read_name(text, "chip", followed_by: "its section")
  place = parse_section(rest)
    else fail mistake("a chip needs just a name and a section, such as east [461:262,100:1]")
  Chip { name, place }
}

// Reads `NAME KEYWORD=[…] …`. It isn't split into words, since a section may have spaces in it.
fn read_readout(text: Str) -> Readout {
  (name, fields) = read_name(text, "readout", followed_by: "its sections")
  var given = Map<Text, Section>(), rest = fields
  while not rest.is_blank() {
    (before, some(value)) = rest.cut('=') else fail mistake("expected KEYWORD=[x1:x2,y1:y2]")
    keyword = before.trim()
    if keyword is not "DATASEC" | "BIASSEC" | "DETSEC" {
      fail mistake("expected DATASEC, BIASSEC or DETSEC before =")
    }

    if given.has(keyword) { fail mistake("{keyword} is given twice") }
    end = if value.find(']') is some(at) { at + 1 } else { value.size }
    given[keyword] = read_section(keyword, value[..end])
    rest = value[end..]
  }

  Readout {
    name,
    data_section: given.get("DATASEC") else fail mistake("readout {name} has no DATASEC"),
    strip: given.get("BIASSEC"),
    place: given.get("DETSEC") else fail mistake("readout {name} has no DETSEC"),
  }
}

spec fn can_be_seen(name: Str) -> Bool {
  every c in name.char_list() { not c.is_space() and not unicode.is_default_ignorable(c) }
}

fn invisible_in_name(name: Str, kind: Str, line: Int) -> Malformed? {
  claim (result is none) == can_be_seen(name)

  found = try name.char_list().first_where(c => c.is_space() or unicode.is_default_ignorable(c))
  code = Int(found).hex(4).upper_ascii()
  Malformed { line, message: "a {kind}'s name can't have the invisible character U+{code}" }
}

// What the lines so far have said.
type Draft {
  picture: Section? = none,
  binning: Binning? = none,
  is_frame_shared: Bool = false,
  chips: Map<Text, Chip> = Map(),
  readouts: Map<Text, Readout> = Map(),
  invisible: Malformed? = none,  // the first such name, which is only reported if nothing else is
}
  claim every name, chip in @chips { chip.name == name }
  claim every name, readout in @readouts { readout.name == name }
  claim if @invisible is none {
    every name, _ in @chips { can_be_seen(name) }
  }
  claim if @invisible is none {
    every name, _ in @readouts { can_be_seen(name) }
  }

// An editor may begin a new line at any of these, where a comment here would run on.
fn is_other_line_break(c: Char) -> Bool {
  c is '\r' | '\u{b}' | '\u{c}' | '\u{85}' | '\u{2028}' | '\u{2029}'
}

fn Draft.add_line(edit self, line: Str, number: Int) {
  if line.trim().char_list().any(is_other_line_break) {
    fail mistake("a line has to end with LF or CR LF, and no other line break")
  }

  (keyword, rest) = first_word(line.cut('#').0)
  match keyword {
    "" => {}
    "picture" => {
      if @picture is not none { fail mistake("the picture is given twice") }
      @picture = read_picture(rest)
    }
    "binning" => {
      if @binning is not none { fail mistake("the binning is given twice") }
      @binning = parse_binning(rest) else fail mistake("binning needs two factors, such as 2x2")
    }
    "frame" => {
      if @is_frame_shared { fail mistake("the frame is given twice") }
      if rest.trim() != "shared" { fail mistake("a frame line has to be `frame shared`") }
      @is_frame_shared = true
    }
    "chip" => {
      chip = read_chip(rest)
      if @chips.has(chip.name) { fail mistake("two chips are named {chip.name}") }
      if @invisible is none { @invisible = invisible_in_name(chip.name, "chip", number) }
      @chips[chip.name] = chip
    }
    "readout" => {
      readout = read_readout(rest)
      if @readouts.has(readout.name) { fail mistake("two readouts are named {readout.name}") }
      if @invisible is none {
        @invisible = invisible_in_name(readout.name, "readout", number)
      }

      @readouts[readout.name] = readout
    }
    else => fail mistake(
      "a line has to begin with picture, binning, chip or readout, or be `frame shared`"
    )
  }
}

// Runs from the detector's first pixel to the farthest place or chip. It's none if there are no
// readouts.
fn extent(readouts: [Readout], chips: [Chip]) -> Section? {
  if readouts.is_empty() { return none }
  places = readouts.map(readout => readout.place) + chips.map(chip => chip.place)
  width = try places.map(place => place.x.high()).max()
  height = try places.map(place => place.y.high()).max()
  Section { x: Span { first: 1, last: width }, y: Span { first: 1, last: height } }
}

pub fn parse(text: Str) -> Layout {
  claim if succeeds { result.is_well_formed() }
  claim if succeeds {
    every readout in result.readouts { can_be_seen(readout.name) }
  }

  claim if succeeds {
    every chip in result.chips { can_be_seen(chip.name) }
  }

  var draft = Draft {}
  for index, line in text.trim_prefix("\u{feff}").lines() {
    number = index + 1
    draft.add_line(line, number) catch e { fail Malformed { line: number, message: e.message } }
  }

  readouts = draft.readouts.values()
  chips = draft.chips.values()
  whole = extent(readouts, chips)
    else fail Malformed { line: none, message: "there are no readouts" }
  if draft.invisible is some(refusal) { fail refusal }
  Layout {
    picture: draft.picture else whole,
    binning: draft.binning else unbinned,
    is_frame_shared: draft.is_frame_shared,
    chips,
    readouts,
  }
}

spec fn Chip.spelled(self) -> [u8] { "chip " + @name.bytes + " " + @place.spelled() + "\n" }

spec fn Readout.spelled(self) -> [u8] {
  bias = if @strip is some(strip) { " BIASSEC=" + strip.spelled() } else { [] }
  "readout "
    + @name.bytes
    + " DATASEC="
    + @data_section.spelled()
    + bias
    + " DETSEC="
    + @place.spelled()
    + "\n"
}

pub spec fn Layout.spelled(self) -> [u8] {
  frame: [u8] = if @is_frame_shared { "frame shared\n" } else { "" }
  "picture "
    + @picture.spelled()
    + "\nbinning "
    + spelled_pair(@binning.x, 'x', @binning.y)
    + "\n"
    + frame
    + @chips.flat_map(chip => chip.spelled())
    + @readouts.flat_map(readout => readout.spelled())
}

pub fn Layout.written(self) -> Text {
  claim result == @spelled()

  var text = "picture {@picture}\nbinning {@binning}\n"
  if @is_frame_shared { text.add("frame shared\n") }
  for chip in @chips { text.add("chip {chip.name} {chip.place}\n") }
  for readout in @readouts {
    text.add("readout {readout.name} DATASEC={readout.data_section}")
    if readout.strip is some(strip) { text.add(" BIASSEC={strip}") }
    text.add(" DETSEC={readout.place}\n")
  }

  text
}
