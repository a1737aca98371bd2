// Reads a layout file, or says what's wrong with it.

part of layouts

pub data Malformed { line: Int?, message: Text }

// A mistake in one line, whose number isn't known yet.
type Mistake { message: Text }

fn mistake(message: Str) -> Mistake { Mistake { message } }

fn read_section(keyword: Str, text: Str) -> Section {
  parse_section(text)
    else fail mistake("{keyword} needs a section such as [2048:1025,1:4096], counted from 1")
}

fn read_picture(text: Str) -> Section {
  picture = read_section("picture", text)
  if picture.is_flipped() { fail mistake("the picture can't run backward") }
  picture
}

fn first_word(text: Str) -> (Str, Str) {
  trimmed = text.trim()
  word = trimmed.words().first() else ""
  (word, trimmed[word.size..])
}

fn read_chip(name: Str, text: Str) -> Chip {
  place = parse_section(text)
    else fail mistake("a chip needs just a name and a section, such as east [461:262,100:1]")
  Chip { name, place }
}

// Reads `KEYWORD=[…] …`. It isn't split into words, since a section may have spaces in it.
fn read_readout(name: Str, fields: Str) -> Readout {
  var given = Map<Text, Section>(), rest = fields
  while not rest.is_blank() {
    (before, some(value)) = rest.cut('=') else fail mistake("expected KEYWORD=[x1:x2,y1:y2]")
    keyword = before.trim()
    if keyword is not "DATASEC" | "BIASSEC" | "DETSEC" {
      fail mistake("expected DATASEC, BIASSEC or DETSEC before =")
    }

    if given.has(keyword) { fail mistake("{keyword} is given twice") }
    end = if value.find(']') is some(at) { at + 1 } else { value.size }
    given[keyword] = read_section(keyword, value[..end])
    rest = value[end..]
  }

  Readout {
    name,
    data_section: given.get("DATASEC") else fail mistake("readout {name} has no DATASEC"),
    strip: given.get("BIASSEC"),
    place: given.get("DETSEC") else fail mistake("readout {name} has no DETSEC"),
  }
}

spec fn can_be_seen(name: Str) -> Bool {
  every c in name.char_list() { not c.is_space() and not unicode.is_default_ignorable(c) }
}

// What the lines so far have said.
type Draft {
  picture: Section? = none,
  binning: Binning? = none,
  is_frame_shared: Bool = false,
  chips: Map<Text, Chip> = Map(),
  readouts: Map<Text, Readout> = Map(),
  invisible: Malformed? = none,  // the refusal that `read_name` holds back
}
  claim every name, chip in @chips { chip.name == name }
  claim every name, readout in @readouts { readout.name == name }
  claim if @invisible is none {
    every name, _ in @chips { can_be_seen(name) }
  }
  claim if @invisible is none {
    every name, _ in @readouts { can_be_seen(name) }
  }

// What a line may give a name to.
table Named | followed_by: Str {
  chip      | "its section"
  readout   | "its sections"
}

// Judges the name that begins a chip or a readout, and returns it and the rest of its line.
fn Draft.read_name(edit self, text: Str, kind: Named, line: Int) -> (Str, Str) {
  claim if succeeds {
    (@invisible is none) == ((old @invisible) is none and can_be_seen(result.0))
  }

  (name, rest) = first_word(text)
  if name.is_empty() or name.has('=') {
    fail mistake("a {kind.name} needs a name before {kind.followed_by}")
  }

  characters = name.char_list()
  if characters.any(c => c.is_unsafe_to_print()) {
    fail mistake("a {kind.name}'s name can't have control characters")
  }

  // This refusal is held back until the whole file is read. A file with any other mistake, even on
  // a later line, has to get that mistake's message, as it did before such names were refused.
  unseen = characters.first_where(c => c.is_space() or unicode.is_default_ignorable(c))
  if @invisible is none and unseen is some(c) {
    code = Int(c).hex(4).upper_ascii()
    message = "a {kind.name}'s name can't have the invisible character U+{code}"
    @invisible = Malformed { line, message }
  }

  (name, rest)
}

// An editor may begin a new line at any of these, where a comment here would run on.
fn is_other_line_break(c: Char) -> Bool {
  c is '\r' | '\u{b}' | '\u{c}' | '\u{85}' | '\u{2028}' | '\u{2029}'
}

fn Draft.add_line(edit self, line: Str, number: Int) {
  if line.trim().char_list().any(is_other_line_break) {
    fail mistake("a line has to end with LF or CR LF, and no other line break")
  }

  (keyword, rest) = first_word(line.cut('#').0)
  match keyword {
    "" => {}
    "picture" => {
      if @picture is not none { fail mistake("the picture is given twice") }
      @picture = read_picture(rest)
    }
    "binning" => {
      if @binning is not none { fail mistake("the binning is given twice") }
      @binning = parse_binning(rest) else fail mistake("binning needs two factors, such as 2x2")
    }
    "frame" => {
      if @is_frame_shared { fail mistake("the frame is given twice") }
      if rest.trim() != "shared" { fail mistake("a frame line has to be `frame shared`") }
      @is_frame_shared = true
    }
    "chip" => {
      (name, section) = @read_name(rest, :chip, number)
      chip = read_chip(name, section)
      if @chips.has(name) { fail mistake("two chips are named {name}") }
      @chips[name] = chip
    }
    "readout" => {
      (name, fields) = @read_name(rest, :readout, number)
      readout = read_readout(name, fields)
      if @readouts.has(name) { fail mistake("two readouts are named {name}") }
      @readouts[name] = readout
    }
    else => fail mistake(
      "a line has to begin with picture, binning, chip or readout, or be `frame shared`"
    )
  }
}

// Runs from the detector's first pixel to the farthest place or chip. It's none if there are no
// readouts.
fn extent(readouts: [Readout], chips: [Chip]) -> Section? {
  if readouts.is_empty() { return none }
  places = readouts.map(readout => readout.place) + chips.map(chip => chip.place)
  width = try places.map(place => place.x.high()).max()
  height = try places.map(place => place.y.high()).max()
  Section { x: Span { first: 1, last: width }, y: Span { first: 1, last: height } }
}

pub fn parse(text: Str) -> Layout {
  claim if succeeds { result.is_well_formed() }
  claim if succeeds {
    every readout in result.readouts { can_be_seen(readout.name) }
  }

  claim if succeeds {
    every chip in result.chips { can_be_seen(chip.name) }
  }

  var draft = Draft {}
  for index, line in text.trim_prefix("\u{feff}").lines() {
    number = index + 1
    draft.add_line(line, number) catch e { fail Malformed { line: number, message: e.message } }
  }

  readouts = draft.readouts.values()
  chips = draft.chips.values()
  whole = extent(readouts, chips)
    else fail Malformed { line: none, message: "there are no readouts" }
  if draft.invisible is some(refusal) { fail refusal }
  Layout {
    picture: draft.picture else whole,
    binning: draft.binning else unbinned,
    is_frame_shared: draft.is_frame_shared,
    chips,
    readouts,
  }
}
