// How large a layout may be, and what it's told if it's larger. The claims spell these numbers out,
// so that a slip here doesn't change them too.
import ./mistakes { Mistake }

pub const max_spaces = 2_000_000  // In all the `rack` lines together.
pub const max_names = 10_000      // On one line.
pub const max_distance = 10_000   // Each of `nearby`'s two.

pub fn too_many_spaces() -> Mistake {
  limit = "{max_spaces.with_commas()} spaces in all"
  Mistake { message: "the 'rack' lines can describe {limit}, and this one takes them over" }
}

pub fn too_many_names() -> Mistake {
  Mistake { message: "a line can give {max_names.with_commas()} names at most" }
}

pub fn too_far() -> Mistake {
  Mistake { message: "a distance can be {max_distance.with_commas()} at most" }
}
