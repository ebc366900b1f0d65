// How safe the favorites on some pages are from being the album's smallest picture.
//
// A safety describes the smallest picture on those pages. It's above 0 if that's an ordinary photo
// and below 0 if it's a favorite, and the smaller the picture, the further it is from 0.

pub type Safety = Int where it > Int.min_value()

// Floats that aren't negative are in the same order as their bits.
pub fn of_picture(area: F64, is_favorite: Bool) -> Safety {
  smallness = Int.max_value() - Int(area.abs().bits())
  if is_favorite { -smallness } else { smallness }
}

pub fn spares_favorites(safety: Safety) -> Bool { safety > 0 }

// Returns the safety of two sets of pages together. A favorite that ties for smallest is the
// smallest.
pub fn joint(a: Safety, b: Safety) -> Safety {
  claim (result == a or result == b) and result.abs() == max(a.abs(), b.abs())
  claim if a == -b { result <= 0 }

  if a.abs() > b.abs() { a } else if b.abs() > a.abs() { b } else { min(a, b) }
}

// This is why a draft can be dropped for a safer one before the other pages are known.
pub proof fn safer_parts_make_safer_whole(a: Safety, b: Safety, safer_a: Safety, safer_b: Safety) {
  claim if safer_a >= a and safer_b >= b { joint(safer_a, safer_b) >= joint(a, b) }
}

// Lowers a safety to what it takes to spare the favorite of the `worst` page.
pub fn capped(safety: Safety, worst: Safety) -> Safety {
  if safety > worst.abs() { worst.abs() + 1 } else { safety }
}

// So long as no page is worse than `worst`, capping doesn't change which albums spare the
// favorites.
pub proof fn capping_changes_no_verdict(a: Safety, b: Safety, worst: Safety) {
  claim (capped(a, worst) > 0) == (a > 0)
  claim if a >= worst and b >= worst {
    joint(capped(a, worst), capped(b, worst)) == capped(joint(a, b), worst)
  }
}

test "the smaller of two pictures decides" (a: u32, b: u32) {
  (favorite, other) = (F64(a) / 7.0, F64(b) / 7.0)
  expect spares_favorites(joint(of_picture(favorite, true), of_picture(other, false))) == (b < a)
}
