part of solver

proof fn smaller_is_within_limit(photo: Photo, size: Extent, largest: Extent) {
  require size.fits_in(largest), is_within_limit(photo, largest)
  claim is_within_limit(photo, size)
}

proof fn thickness_chains(a: Extent, b: Extent, c: Extent, d: Extent, flow: Flow) {
  require is_no_thicker(a, b, flow), b.fits_in(c), is_no_thicker(c, d, flow)
  claim is_no_thicker(a, d, flow)
}

proof fn pictures_stay_inside(outer: Rect, inner: Rect, pictures: [Picture]) {
  require outer.holds(inner), every picture in pictures { inner.holds(picture.rect) }
  claim every picture in pictures { outer.holds(picture.rect) }
}

proof fn pictures_combine(
  whole: Rect,
  a: Rect,
  b: Rect,
  in_a: [Picture],
  in_b: [Picture],
  gap: Spacing,
) {
  require whole.holds(a), whole.holds(b), a.comes_before(b, gap)
  require are_apart(in_a, gap), every picture in in_a { a.holds(picture.rect) }
  require are_apart(in_b, gap), every picture in in_b { b.holds(picture.rect) }
  claim every picture in in_a + in_b { whole.holds(picture.rect) }
  claim are_apart(in_a + in_b, gap)

  pictures_stay_inside(whole, a, in_a)
  pictures_stay_inside(whole, b, in_b)
  prove every early in in_a {
    every late in in_b { early.rect.comes_before(late.rect, gap) }
  } by {
    geometry.contents_keep_order(a, b, early.rect, late.rect, gap)
  }
}

proof fn tilings_combine(
  whole: Rect,
  a: Rect,
  b: Rect,
  flow: Flow,
  in_a: [Picture],
  in_b: [Picture],
  gap: Spacing,
) {
  require whole.is_cut_into(a, b, flow, gap), are_tiled(in_a, a, gap), are_tiled(in_b, b, gap)
  claim are_tiled(in_a + in_b, whole, gap)

  prove (in_a + in_b)[..in_a.size] == in_a and (in_a + in_b)[in_a.size..] == in_b
}

proof fn larger_reaches_limit(photo: Photo, size: Extent, largest: Extent) {
  claim if largest.fits_in(size) and reaches_limit(photo, largest) { reaches_limit(photo, size) }

  if photo.limit is some(limit) {
    (scale, largest_scale) = (size.scale.value(), largest.scale.value())
    geometry.at_most_chains(
      limit.units,
      1,
      largest.width.value(),
      largest_scale,
      size.width.value(),
      scale,
    )
    geometry.at_most_chains(
      limit.units,
      1,
      largest.height.value(),
      largest_scale,
      size.height.value(),
      scale,
    )
  }
}

// When a row or a column is at its largest, so is the part that holds it back.
proof fn part_is_at_its_largest(
  block: Block,
  place: Rect,
  whole: Rect,
  largest: Extent,
  flow: Flow,
) {
  require block.shape.allows(place.size), is_no_thicker(whole.size, place.size, flow)
  claim if largest.fits_in(whole.size) and is_no_thicker(block.largest, largest, flow) {
    block.largest.fits_in(place.size)
  }

  geometry.fitting_chains(block.largest, largest, whole.size)
  geometry.sides_grow_together(block.shape, block.largest, place.size)
}

proof fn part_stops_whole(pictures: [Picture], place: Rect, whole: Rect, room: Extent) {
  require whole.holds(place)
  claim if cannot_grow(pictures, place.size, room) { cannot_grow(pictures, whole.size, room) }
}

// A strip has a gap between each two photos, and no limit can squeeze it to nothing.
proof fn strip_adds_up(block: Block, flow: Flow) {
  require block.is_strip(flow), block.room.is_positive()
  claim block.shape.is_strip(flow, (block.photos().size - 1) * block.gap.units)
  claim block.largest.has_thickness(flow)

  if block.parts is :pair(_, a, b) {
    strip_adds_up(a, flow)
    strip_adds_up(b, flow)
    gap = block.gap
    (a_gaps, b_gaps) = ((a.photos().size - 1) * gap.units, (b.photos().size - 1) * gap.units)
    geometry.strips_join(block.shape, a.shape, b.shape, a_gaps, b_gaps, flow, gap)
  }
}

proof fn placings_combine(
  block: Block,
  whole: Rect,
  a: Rect,
  b: Rect,
  in_a: [Picture],
  in_b: [Picture],
) {
  require block.shape.allows(whole.size)
  require block.parts is :pair(flow, first, second)
    and whole.is_cut_into(a, b, flow, block.gap)
    and in_a.size == first.photos().size
    and first.is_placed(in_a, a)
    and second.is_placed(in_b, b)
  claim block.is_placed(in_a + in_b, whole)

  prove (in_a + in_b)[..in_a.size] == in_a and (in_a + in_b)[in_a.size..] == in_b
}

// The parts of a row are as tall as it is, and those of a column as wide.
proof fn parts_thin_with_whole(
  small: Rect,
  a: Rect,
  b: Rect,
  large: Rect,
  c: Rect,
  d: Rect,
  flow: Flow,
  gap: Spacing,
) {
  require small.is_cut_into(a, b, flow, gap), large.is_cut_into(c, d, flow, gap)
  require small.size.fits_in(large.size)
  claim is_no_thicker(a.size, c.size, flow) and is_no_thicker(b.size, d.size, flow)

  thickness_chains(a.size, small.size, large.size, c.size, flow)

  // The same holds of the second part.
  thickness_chains(b.size, small.size, large.size, d.size, flow)
}

// Says that `a` and `b` are the rectangles that `is_placed` promises for a pair's parts.
spec fn Block.is_cut(self, pictures: [Picture], whole: Rect, a: Rect, b: Rect) -> Bool {
  :pair(flow, first, second) = @parts else return false
  count = first.photos().size
  count <= pictures.size
    and whole.is_cut_into(a, b, flow, @gap)
    and first.is_placed(pictures[..count], a)
    and second.is_placed(pictures[count..], b)
}

proof fn pictures_shrink_with_block(
  block: Block,
  pictures: [Picture],
  small: Rect,
  before: [Picture],
  large: Rect,
) {
  require block.is_placed(pictures, small), block.is_placed(before, large)
  require small.size.is_no_wider(large.size) or small.size.is_no_taller(large.size)
  claim are_no_larger(pictures, before)

  geometry.sides_grow_together(block.shape, small.size, large.size)
  if block.parts is :pair(flow, first, second) {
    count = first.photos().size
    prove every a: Rect {
      every b: Rect {
        every c: Rect {
          every d: Rect {
            if block.is_cut(pictures, small, a, b) and block.is_cut(before, large, c, d) {
              are_no_larger(pictures, before)
            }
          }
        }
      }
    } by {
      parts_thin_with_whole(small, a, b, large, c, d, flow, block.gap)
      pictures_shrink_with_block(first, pictures[..count], a, before[..count], c)
      pictures_shrink_with_block(second, pictures[count..], b, before[count..], d)
    }
  }
}

proof fn placing_shows_room(block: Block, pictures: [Picture], whole: Rect, size: Extent) {
  require block.is_placed(pictures, whole), block.shape.allows(size)
  require whole.size.is_no_wider(size) or whole.size.is_no_taller(size)
  claim block.has_room_in(size)

  geometry.sides_grow_together(block.shape, whole.size, size)
}

proof fn parts_have_room(block: Block, large: Rect, c: Rect, d: Rect) {
  require block.parts is :pair(flow, first, second)
    and large.is_cut_into(c, d, flow, block.gap)
    and first.shape.allows(c.size)
    and second.shape.allows(d.size)
  claim if block.has_room_in(large.size) and block.parts is :pair(_, first, second) {
    first.has_room_in(c.size) and second.has_room_in(d.size)
  }

  if block.parts is :pair(flow, first, second) {
    count = first.photos().size
    prove every pictures: [Picture] {
      every small: Rect {
        every a: Rect {
          every b: Rect {
            if block.is_cut(pictures, small, a, b) and small.size.fits_in(large.size) {
              first.has_room_in(c.size) and second.has_room_in(d.size)
            }
          }
        }
      }
    } by {
      parts_thin_with_whole(small, a, b, large, c, d, flow, block.gap)
      placing_shows_room(first, pictures[..count], a, c.size)

      // The same holds of the second part.
      placing_shows_room(second, pictures[count..], b, d.size)
    }
  }
}

proof fn height_gives_room(page: Page, shorter: Extent, size: Extent) {
  require page.block.shape.allows(size), shorter.is_no_taller(size)
  claim if page.can_be_as_tall(shorter) { page.block.has_room_in(size) }

  prove every other: Page {
    if other.is_arranged_like(page) and other.bounds.size.is_as_tall(shorter) {
      page.block.has_room_in(size)
    }
  } by {
    placing_shows_room(page.block, other.pictures, other.bounds, size)
  }
}
