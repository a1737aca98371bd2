// A layout whose pieces are known to form one picture.

import ./checks { Problem, forms_one_picture }
import ./layouts { Layout }
import ./sections { Pixel }

pub type Camera { pub readonly layout: Layout }
  claim forms_one_picture(@layout)
  claim @layout.is_well_formed()

// No light that falls on a chip in the picture is lost or counted twice, and none is made up for
// the dead space. This is worded without the check's own terms, so that a slip in those would show.
pub proof fn mosaic_is_read_once(camera: Camera, pixel: Pixel) {
  spec chips = camera.layout.chips
  spec readouts = camera.layout.readouts

  require chips.size > 0

  claim readouts.count(readout => readout.place.has(pixel))
    == if camera.layout.picture.has(pixel) and chips.any(chip => chip.place.has(pixel)) {
      1
    } else {
      0
    }
}

pub data NotOnePicture { problems: List<Problem> }

pub fn assemble(take layout: Layout) -> Camera {
  proved require layout.is_well_formed()
  claim succeeds == forms_one_picture(old layout)
  claim if succeeds { result.layout == old layout }

  problems = checks.problems(layout)
  if not problems.is_empty() { fail NotOnePicture { problems } }
  Camera { layout }
}

// For a layout that's made from another camera's, and so needs no search for problems.
pub fn from_sound(take layout: Layout) -> Camera {
  proved require forms_one_picture(layout) and layout.is_well_formed()
  claim result.layout == old layout

  Camera { layout }
}

// The names of the readouts that had a strip in the original, and have none here.
pub fn Camera.lost_strips(self, original: Camera) -> List<Text> {
  claim every name: Text {
    result.has(name)
      == (original.layout.readouts.any(was => was.name == name and was.strip is not none)
        and @layout.readouts.any(now => now.name == name and now.strip is none))
  }

  had_strip = Set.of(
    original.layout.readouts
      .filter(readout => readout.strip is not none)
      .map(readout => readout.name)
  )
  @layout.readouts
    .filter(readout => readout.strip is none and had_strip.has(readout.name))
    .map(readout => readout.name)
}

pub fn NotOnePicture.message(self) -> Text {
  count = @problems.size.with_noun("problem", "problems")
  "the pieces don't form one picture: `sections check` lists {count}"
}
