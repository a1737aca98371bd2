// A layout whose pieces are known to form one picture.

import ./checks { Problem, forms_one_picture }
import ./layouts { Layout }

pub type Camera { pub readonly layout: Layout }
  claim forms_one_picture(@layout)

pub data NotOnePicture { problems: List<Problem> }

pub fn assemble(take layout: Layout) -> Camera {
  claim succeeds == forms_one_picture(old layout)
  claim if succeeds { result.layout == old layout }

  problems = checks.problems(layout)
  if not problems.is_empty() { fail NotOnePicture { problems } }
  Camera { layout }
}

pub fn NotOnePicture.message(self) -> Text {
  count = @problems.size.with_noun("problem", "problems")
  "the pieces don't form one picture: `sections check` lists {count}"
}
