part of geometry

// Whenever the whole has the joined shape, cutting off the first part leaves just the right shape
// for the second.
pub proof fn rest_fits(
  whole: Rect,
  a: Rect,
  b: Rect,
  joined: Shape,
  first: Shape,
  second: Shape,
  flow: Flow,
  gap: Spacing,
) {
  require whole.is_cut_into(a, b, flow, gap), joined.joins(first, second, flow, gap)
  require joined.allows(whole.size), first.allows(a.size)
  claim second.allows(b.size)

  rescaling_keeps_fit(joined, whole.size, b.right() - a.left(), b.bottom() - a.top(), a.scale())
  (a_width, a_height) = (first.per_width.value(), first.per_height.value())
  (b_width, b_height) = (second.per_width.value(), second.per_height.value())
  whole_error = joined.error(b.right() - a.left(), b.bottom() - a.top(), a.scale())
  a_error = first.error(a.size.width.value(), a.size.height.value(), a.scale())
  b_error = second.error(b.size.width.value(), b.size.height.value(), a.scale())
  match flow {
    :row => no_error_is_left(whole_error, a_error, b_width, b_error, a_width)
    :column => no_error_is_left(whole_error, a_error, b_height, b_error, a_height)
  }
}

// How far a size is from solving the shape's equation.
spec fn Shape.error(self, width: Int, height: Int, scale: Int) -> Int {
  @per_width.value() * width - @per_height.value() * height - @offset.value() * scale
}

proof fn no_error_is_left(whole: Int, a: Int, a_factor: Int, b: Int, b_factor: Int) {
  require whole == 0, a == 0, b_factor > 0
  require whole == a * a_factor + b * b_factor
  claim b == 0
}

proof fn rescaling_keeps_fit(shape: Shape, size: Extent, width: Int, height: Int, scale: Int) {
  require shape.allows(size)
  require width * size.scale.value() == size.width.value() * scale
  require height * size.scale.value() == size.height.value() * scale
  claim shape.error(width, height, scale) == 0
}

pub proof fn shape_keeps_proportions(shape: Shape, proportions: Sides, size: Extent) {
  require shape.is_of(proportions), shape.allows(size)
  claim size.has_proportions(proportions)
}

pub proof fn at_most_chains(a: Int, a_scale: Int, b: Int, b_scale: Int, c: Int, c_scale: Int) {
  require a_scale > 0, b_scale > 0, c_scale > 0
  claim if at_most(a, a_scale, b, b_scale) and at_most(b, b_scale, c, c_scale) {
    at_most(a, a_scale, c, c_scale)
  }
}

pub proof fn sides_grow_together(shape: Shape, a: Extent, b: Extent) {
  require shape.allows(a), shape.allows(b)
  claim a.is_no_wider(b) == a.is_no_taller(b)

  wider = b.width.value() * a.scale.value() - a.width.value() * b.scale.value()
  taller = b.height.value() * a.scale.value() - a.height.value() * b.scale.value()
  signs_agree(shape.per_width.value(), wider, shape.per_height.value(), taller)
}

proof fn signs_agree(m: Int, x: Int, n: Int, y: Int) {
  require m > 0, n > 0, m * x == n * y
  claim (x >= 0) == (y >= 0)
}

proof fn centered_is_inside(outer: Rect, inner: Rect) {
  require outer.shares_center(inner)
  claim if inner.size.fits_in(outer.size) { outer.holds(inner) }
}

pub proof fn same_size_is_allowed(shape: Shape, a: Extent, b: Extent) {
  require shape.allows(a), a.fits_in(b), b.fits_in(a)
  claim shape.allows(b)

  rescaling_keeps_fit(shape, a, b.width.value(), b.height.value(), b.scale.value())
}

pub proof fn fitting_chains(a: Extent, b: Extent, c: Extent) {
  claim if a.is_no_wider(b) and b.is_no_wider(c) { a.is_no_wider(c) }
  claim if a.is_no_taller(b) and b.is_no_taller(c) { a.is_no_taller(c) }
}

pub proof fn holding_chains(a: Rect, b: Rect, c: Rect) {
  require a.holds(b), b.holds(c)
  claim a.holds(c)
}

pub proof fn parts_stay_inside(whole: Rect, a: Rect, b: Rect, flow: Flow, gap: Spacing) {
  require whole.is_cut_into(a, b, flow, gap), a.size.is_positive(), b.size.is_positive()
  claim whole.size.is_positive() and whole.holds(a) and whole.holds(b) and a.comes_before(b, gap)
}

pub proof fn contents_keep_order(a: Rect, b: Rect, in_a: Rect, in_b: Rect, gap: Spacing) {
  require a.comes_before(b, gap), a.holds(in_a), b.holds(in_b)
  claim in_a.comes_before(in_b, gap)

  // Across and down alike, the edges come in the order in_a, a, b, in_b.
  (right, bottom) = (a.right() + gap.units * a.scale(), a.bottom() + gap.units * a.scale())
  inner_gap = gap.units * in_a.scale()

  // Going across, what is in b starts at least a gap after a ends.
  at_most_chains(right, a.scale(), b.left(), b.scale(), in_b.left(), in_b.scale())

  // The same holds going down.
  at_most_chains(bottom, a.scale(), b.top(), b.scale(), in_b.top(), in_b.scale())

  // What's inside `a` ends no later than `a` does.
  at_most_chains(
    in_a.right() + inner_gap,
    in_a.scale(),
    right,
    a.scale(),
    in_b.left(),
    in_b.scale(),
  )
  at_most_chains(
    in_a.bottom() + inner_gap,
    in_a.scale(),
    bottom,
    a.scale(),
    in_b.top(),
    in_b.scale(),
  )
}

pub proof fn strips_join(
  joined: Shape,
  a: Shape,
  b: Shape,
  a_gaps: Int,
  b_gaps: Int,
  flow: Flow,
  gap: Spacing,
) {
  require joined.joins(a, b, flow, gap)
  require a.is_strip(flow, a_gaps), b.is_strip(flow, b_gaps)
  claim joined.is_strip(flow, a_gaps + b_gaps + gap.units)
}

// A strip that spans the room is longer than its gaps, and the rest of its length is photos.
pub proof fn spanning_strip_has_thickness(
  shape: Shape,
  size: Extent,
  room: Extent,
  flow: Flow,
  count: Int,
  gap: Spacing,
) {
  require shape.is_strip(flow, (count - 1) * gap.units), shape.allows(size)
  require room.fits_strip(flow, count, gap), size.spans(room)
  claim size.has_thickness(flow)

  (width, height, scale) = (size.width.value(), size.height.value(), size.scale.value())
  (per_width, per_height) = (shape.per_width.value(), shape.per_height.value())
  gaps = (count - 1) * gap.units
  thickness_carries_over(room, size, flow)
  match flow {
    :row => {
      exceeds_too(gaps, room.width.value(), room.scale.value(), width, scale)
      signs_agree(per_width, gaps * scale - width, per_height, -height)
    }
    :column => {
      exceeds_too(gaps, room.height.value(), room.scale.value(), height, scale)
      signs_agree(per_height, gaps * scale - height, per_width, -width)
    }
  }
}

proof fn exceeds_too(bound: Int, a: Int, a_scale: Int, b: Int, b_scale: Int) {
  require a_scale > 0, b_scale > 0, bound * a_scale < a
  claim if at_most(a, a_scale, b, b_scale) { bound * b_scale < b }
}

proof fn thickness_carries_over(a: Extent, b: Extent, flow: Flow) {
  claim if a.has_thickness(flow)
      and (if flow is :row { a.is_no_taller(b) } else { a.is_no_wider(b) }) {
    b.has_thickness(flow)
  }
}

pub proof fn centering_chains(a: Rect, b: Rect, c: Rect) {
  require a.shares_center(b), b.shares_center(c)
  claim a.shares_center(c)
}

pub proof fn step_carries_over(a: Extent, b: Extent, c: Extent, step: Spacing) {
  require a.is_within_step(b, step), b.is_no_taller(c)
  claim a.is_within_step(c, step)
}
