// Why a correction of a slug's place may be refused.

import ./events { SlugId }

pub type CorrectionRefusal = bad_place(Int) | not_in_pipe(SlugId)

CorrectionRefusal is Shown {
  fn text(self) -> Text {
    match self {
      :bad_place(tail_mm) => "a slug's tail can't be put at {tail_mm} mm, which isn't in the pipe"
      :not_in_pipe(id) => "slug {id.number()} can't be corrected, since it isn't in the pipe"
    }
  }
}
