// The album's pages, and the part of each that photos may use.
import big { Integer }
import ./geometry { Flow, Extent, Rect, at_most_chains }
import ./measure { Count, Sides, Spacing }

pub data Album { page: Sides, page_count: Count, gap: Spacing, margin: Spacing = 0 }

// A left page has the fold at its right edge, and a right page at its left edge.
pub type Side = single | left | right

// Pages are counted from 0.
pub fn Album.side(self, index: Size) -> Side {
  claim (result is :single) == (@page_count == 1)
  claim if @page_count > 1 { (result is :left) == ((index + 1) % 2 == 1) }

  if @page_count == 1 { :single } else if index % 2 == 0 { :left } else { :right }
}

// Says that a rectangle, measured from its page's top left corner, is inside the margins, and at
// least half a gap from the fold.
pub spec fn Album.has_place_for(self, rect: Rect, side: Side) -> Bool {
  to_right_edge = @page.width.units * rect.scale() - rect.right()
  to_bottom_edge = @page.height.units * rect.scale() - rect.bottom()
  margin = @margin.units * rect.scale()
  gap = @gap.units * rect.scale()
  rect.left() >= margin
    and rect.top() >= margin
    and to_right_edge >= margin
    and to_bottom_edge >= margin
    and (side != :left or 2 * to_right_edge >= gap)
    and (side != :right or 2 * rect.left() >= gap)
}

// Says that a rectangle is all of the place that there is: it reaches the margins, or the line half
// a gap from the fold if that comes first.
pub spec fn Album.is_used_up_by(self, rect: Rect, side: Side) -> Bool {
  to_right_edge = @page.width.units * rect.scale() - rect.right()
  to_bottom_edge = @page.height.units * rect.scale() - rect.bottom()
  margin = @margin.units * rect.scale()
  gap = @gap.units * rect.scale()
  rect.top() == margin
    and to_bottom_edge == margin
    and (rect.left() == margin or (side == :right and 2 * rect.left() == gap))
    and (to_right_edge == margin or (side == :left and 2 * to_right_edge == gap))
}

// Says that one row or column of so many photos fits on any page, if the photos are small enough.
pub spec fn Album.fits_strip(self, flow: Flow, count: Int) -> Bool {
  // These are doubled, so that half a gap is a whole number.
  margin = 2 * @margin.units
  at_fold = if @page_count == 1 { margin } else { max(margin, @gap.units) }
  width = 2 * @page.width.units - margin - at_fold
  height = 2 * @page.height.units - 2 * margin
  gaps = 2 * (count - 1) * @gap.units
  width > 0 and height > 0 and gaps < if flow is :row { width } else { height }
}

// Returns the part of a page that photos may use, which has the same size on every page. Leaving
// half a gap at the fold keeps facing photos a whole gap apart.
pub fn Album.frame(self, side: Side) -> Rect {
  claim @has_place_for(result, side) and @is_used_up_by(result, side)

  // All of these are doubled, so that half a gap is a whole number.
  page = Extent.of(@page)
  margin = Integer.from_int(@margin.units).mul_int(2)
  half_gap = Integer.from_int(@gap.units)
  at_fold = if half_gap.compare(margin) > 0 { half_gap } else { margin }
  left = if side is :right { at_fold } else { margin }
  right = if side is :left { at_fold } else { margin }
  width = page.width.mul_int(2).sub(left).sub(right)
  height = page.height.sub(margin).mul_int(2)
  Rect { x: left, y: margin, size: Extent(width, height, 2) }
}

pub fn Album.has_room(self) -> Bool {
  claim result == @fits_strip(:row, 1)

  @frame(@side(0)).size.has_area()
}

// Returns the most of so many photos that one row or one column has room for.
pub fn Album.longest_strip(self, photo_count: Size) -> Size {
  require @has_room()
  claim every count in 1..=photo_count {
    (count <= result) == (@fits_strip(:row, count) or @fits_strip(:column, count))
  }

  frame = @frame(@side(0)).size
  gap = frame.scale.mul_int(@gap.units)
  for count in 1..photo_count {
    gaps = gap.mul_int(count)
    if gaps.compare(frame.width) >= 0 and gaps.compare(frame.height) >= 0 { return count }
  }

  photo_count
}

pub proof fn contents_have_place(album: Album, side: Side, frame: Rect, inner: Rect) {
  require album.has_place_for(frame, side), frame.holds(inner)
  claim album.has_place_for(inner, side)

  (width, height) = (album.page.width.units, album.page.height.units)
  (margin, gap) = (album.margin.units, album.gap.units)
  (outer_scale, scale) = (frame.scale(), inner.scale())
  at_most_chains(margin, 1, frame.left(), outer_scale, inner.left(), scale)
  at_most_chains(margin, 1, frame.top(), outer_scale, inner.top(), scale)
  at_most_chains(gap, 2, frame.left(), outer_scale, inner.left(), scale)
  at_most_chains(inner.right(), scale, frame.right(), outer_scale, width - margin, 1)
  at_most_chains(inner.bottom(), scale, frame.bottom(), outer_scale, height - margin, 1)
  at_most_chains(inner.right(), scale, frame.right(), outer_scale, 2 * width - gap, 2)
}
