// Pixels, and rectangles of them that are written like [2048:1025,1:4096].

pub type Position = Int where it >= 1

pub data Pixel { x: Position, y: Position }

// One axis of a section. It includes both ends, and runs backward if first is the greater.
pub data Span { first: Position, last: Position }

pub data Section { x: Span, y: Span }

pub fn Span.low(self) -> Position { min(@first, @last) }
pub fn Span.high(self) -> Position { max(@first, @last) }
pub fn Span.size(self) -> Position { @high() - @low() + 1 }
pub fn Span.is_backward(self) -> Bool { @first > @last }
pub fn Span.has(self, position: Int) -> Bool { @low() <= position <= @high() }

pub fn Section.has(self, pixel: Pixel) -> Bool { @x.has(pixel.x) and @y.has(pixel.y) }

// Reads two numbers from 1 up. FITS headers often pad them, so spaces are allowed.
pub fn parse_pair(text: Str, separator: Ascii) -> (Position, Position)? {
  (before, some(after)) = text.cut(separator) else return none
  (try parse_position(before), try parse_position(after))
}

fn parse_position(text: Str) -> Position? { Position.of(try text.trim().parse_digits(10)) }

fn parse_span(text: Str) -> Span? {
  (first, last) = try parse_pair(text, ':')
  Span { first, last }
}

pub fn parse_section(text: Str) -> Section? {
  opened = try text.trim().strip_prefix("[")
  inside = try opened.strip_suffix("]")
  (x, some(y)) = inside.cut(',') else return none
  Section { x: try parse_span(x), y: try parse_span(y) }
}

pub Section is Shown {
  fn text(self) -> Text { "[{@x.first}:{@x.last},{@y.first}:{@y.last}]" }
}
