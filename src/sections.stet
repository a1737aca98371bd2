// Pixels, and rectangles of them that are written like [2048:1025,1:4096].

pub type Position = Int where it >= 1

pub data Pixel { x: Position, y: Position }

// One axis of a section. It includes both ends, and runs backward if first is the greater.
pub data Span { first: Position, last: Position }

pub data Section { x: Span, y: Span }

pub fn Span.low(self) -> Position { min(@first, @last) }
pub fn Span.high(self) -> Position { max(@first, @last) }
pub fn Span.size(self) -> Position { @high() - @low() + 1 }
pub fn Span.is_backward(self) -> Bool { @first > @last }
pub fn Span.has(self, position: Int) -> Bool { @low() <= position <= @high() }

pub fn Span.forward(self) -> Span { Span { first: @low(), last: @high() } }

// This span doesn't run against the other. A span of one position has no direction of its own.
pub spec fn Span.runs_like(self, other: Span) -> Bool {
  if other.first > other.last { @first >= @last } else { @first <= @last }
}

pub spec fn Section.runs_like(self, other: Section) -> Bool {
  @x.runs_like(other.x) and @y.runs_like(other.y)
}

// The positions from low to high, in this span's direction.
pub fn Span.with_ends(self, low: Position, high: Position) -> Span {
  require low <= high

  if @is_backward() { Span { first: high, last: low } } else { Span { first: low, last: high } }
}

// How far a position is from the first one, in the span's own direction. `after` undoes it.
pub fn Span.steps_to(self, position: Position) -> Int {
  require @has(position)

  if @is_backward() { @first - position } else { position - @first }
}

pub fn Span.after(self, steps: Int) -> Position {
  require 0 <= steps < @size()

  if @is_backward() { @first - steps } else { @first + steps }
}

pub fn Section.is_flipped(self) -> Bool { @x.is_backward() or @y.is_backward() }
pub fn Section.has(self, pixel: Pixel) -> Bool { @x.has(pixel.x) and @y.has(pixel.y) }

pub fn Span.contains(self, other: Span) -> Bool {
  @low() <= other.low() and other.high() <= @high()
}

pub fn Span.meets(self, other: Span) -> Bool { @low() <= other.high() and other.low() <= @high() }

pub fn Section.contains(self, other: Section) -> Bool {
  @x.contains(other.x) and @y.contains(other.y)
}

pub fn Section.meets(self, other: Section) -> Bool {
  claim result == any pixel: Pixel { @has(pixel) and other.has(pixel) }

  spec corner = Pixel { x: max(@x.low(), other.x.low()), y: max(@y.low(), other.y.low()) }
  prove (@x.meets(other.x) and @y.meets(other.y)) == (@has(corner) and other.has(corner))
  @x.meets(other.x) and @y.meets(other.y)
}

// The positions that both spans have, running forward.
pub fn Span.common(self, other: Span) -> Span {
  require @meets(other)

  Span { first: max(@low(), other.low()), last: min(@high(), other.high()) }
}

pub fn Section.common(self, other: Section) -> Section {
  require @meets(other)

  Section { x: @x.common(other.x), y: @y.common(other.y) }
}

// The code and the other claims both use the small functions above, so a slip in one of those would
// change the two alike. These two lemmas say what each of them has to mean.
pub proof fn span_meaning(span: Span, other: Span) {
  claim every at: Position {
    span.has(at) == (span.first <= at <= span.last or span.last <= at <= span.first)
  }

  claim span.size() == (span.last - span.first).abs() + 1
  claim span.is_backward() == (span.last < span.first)
  claim span.has(span.low()) and span.has(span.high())
  claim every at: Position { span.has(at) == (span.low() <= at <= span.high()) }
  claim span.contains(other) == (span.has(other.first) and span.has(other.last))
  claim span.meets(other) == (span.has(other.low()) or other.has(span.low()))
  claim if span.meets(other) {
    every at: Position {
      span.common(other).has(at) == (span.has(at) and other.has(at))
    }
  }
}

pub proof fn section_meaning(section: Section, other: Section, pixel: Pixel) {
  claim section.has(pixel) == (section.x.has(pixel.x) and section.y.has(pixel.y))
  claim section.is_flipped()
    == (section.x.last < section.x.first or section.y.last < section.y.first)
  claim section.contains(other)
    == (section.has(Pixel { x: other.x.first, y: other.y.first })
      and section.has(Pixel { x: other.x.last, y: other.y.last }))
}

// How pixels and sections are spelled. The writers give just this, and the readers undo it.
pub spec fn spelled_pair(a: Int, separator: u8, b: Int) -> [u8] {
  signed_decimal(a) + [separator] + signed_decimal(b)
}

pub spec fn Pixel.spelled(self) -> [u8] { spelled_pair(@x, ',', @y) }

pub spec fn Section.spelled(self) -> [u8] {
  "[" + spelled_pair(@x.first, ':', @x.last) + "," + spelled_pair(@y.first, ':', @y.last) + "]"
}

// Reads two numbers from 1 up. FITS headers often pad them, so spaces are allowed.
pub fn parse_pair(text: Str, separator: Ascii) -> (Position, Position)? {
  claim every a: Position, b: Position {
    if not '0' <= separator <= '9' and text == spelled_pair(a, separator, b) { result == (a, b) }
  }

  (before, some(after)) = text.cut(separator) else return none
  (try parse_position(before), try parse_position(after))
}

pub fn parse_position(text: Str) -> Position? {
  claim every position: Position {
    if text == signed_decimal(position) { result == position }
  }

  Position.of(try text.trim().parse_digits(10))
}

fn parse_span(text: Str) -> Span? {
  (first, last) = try parse_pair(text, ':')
  Span { first, last }
}

pub fn parse_section(text: Str) -> Section? {
  claim every section: Section {
    if text == section.spelled() { result == section }
  }

  opened = try text.trim().strip_prefix("[")
  inside = try opened.strip_suffix("]")
  (x, some(y)) = inside.cut(',') else return none
  Section { x: try parse_span(x), y: try parse_span(y) }
}

pub fn Section.dimensions(self) -> Text { "{@x.size()}x{@y.size()}" }

pub Section is Shown {
  fn text(self) -> Text {
    claim result == @spelled()

    "[{@x.first}:{@x.last},{@y.first}:{@y.last}]"
  }
}

pub Pixel is Shown {
  fn text(self) -> Text {
    claim result == @spelled()

    "{@x},{@y}"
  }
}

pub Pixel is FromText {
  misfit = "must be a pixel such as 1025,1, counted from 1"

  fn read(text: Str) -> Pixel? {
    claim every pixel: Pixel {
      if text == pixel.spelled() { result == pixel }
    }

    (x, y) = try parse_pair(text, ',')
    Pixel { x, y }
  }
}

pub Section is FromText {
  misfit = "must be a section such as [1:2048,1:4096], counted from 1"

  fn read(text: Str) -> Section? {
    claim every section: Section {
      if text == section.spelled() { result == section }
    }

    parse_section(text)
  }
}
