// What the models that keep every pixel have in common. They're in cameras.tests, frames.tests and
// mosaics.tests, and each works out its own answers.
import ./sections { Section }

// Whether each of a section's ranges runs backward.
pub data Ways { across: Bool, up: Bool }

// The range of `size` positions that follows the first `before` of them.
pub fn range_text(before: Int, size: Int, is_backward: Bool) -> Text {
  if is_backward { "{before + size}:{before + 1}" } else { "{before + 1}:{before + size}" }
}

// A range of one pixel has no direction.
pub fn expect_ways(section: Section, ways: Ways) {
  expect section.x.first == section.x.last or (section.x.first > section.x.last) == ways.across
  expect section.y.first == section.y.last or (section.y.first > section.y.last) == ways.up
}
