// Exact rectangles, and the linear equations that tie a block's width to its height.
//
// A length here is a whole number over a `scale`, and counts the `units` of a measure.Number.
// Nothing is ever divided or rounded: to divide by n, the scale is multiplied by n. Each rule is
// worked out for rows only, since a column is a row with x and y exchanged, or *transposed*.
import big { Integer }
import ./measure { Sides, Spacing }

part proofs/geometry

// Whether a block's parts are side by side, or one above another.
pub type Flow = row | column

// Says that a / a_scale <= b / b_scale.
pub spec fn at_most(a: Int, a_scale: Int, b: Int, b_scale: Int) -> Bool {
  a * b_scale <= b * a_scale
}

// A width and a height. Either may be 0 or negative, where the gaps have taken up all the room.
pub type Extent {
  pub readonly width: Integer,
  pub readonly height: Integer,
  pub readonly scale: Integer,
}
  claim @scale.value() > 0

pub fn Extent.new(width: Integer, height: Integer, scale: Int) -> Extent {
  require scale > 0

  Extent { width, height, scale: Integer.from_int(scale) }
}

pub fn Extent.of(sides: Sides) -> Extent {
  claim result.width.value() == sides.width.units and result.height.value() == sides.height.units
  claim result.scale.value() == 1

  Extent(Integer.from_int(sides.width.units), Integer.from_int(sides.height.units), 1)
}

pub spec fn Extent.is_positive(self) -> Bool { @width.value() > 0 and @height.value() > 0 }

pub fn Extent.has_area(self) -> Bool {
  claim result == @is_positive()

  @width.sign() > 0 and @height.sign() > 0
}

// Says that a row of this size has some height, or that a column has some width.
pub spec fn Extent.has_thickness(self, flow: Flow) -> Bool {
  match flow {
    :row => @height.value() > 0
    :column => @width.value() > 0
  }
}

pub spec fn Extent.is_no_wider(self, other: Extent) -> Bool {
  at_most(@width.value(), @scale.value(), other.width.value(), other.scale.value())
}

pub spec fn Extent.is_no_taller(self, other: Extent) -> Bool {
  at_most(@height.value(), @scale.value(), other.height.value(), other.scale.value())
}

// Says that taking `step` off this height would leave no more than the other's.
pub spec fn Extent.is_within_step(self, other: Extent, step: Spacing) -> Bool {
  lowered = @height.value() - step.units * @scale.value()
  at_most(lowered, @scale.value(), other.height.value(), other.scale.value())
}

pub spec fn Extent.is_as_tall(self, other: Extent) -> Bool {
  @is_no_taller(other) and other.is_no_taller(self)
}

pub spec fn Extent.fits_in(self, other: Extent) -> Bool {
  @is_no_wider(other) and @is_no_taller(other)
}

// Says that this goes from side to side of the room, or from top to bottom.
pub spec fn Extent.spans(self, room: Extent) -> Bool {
  room.is_no_wider(self) or room.is_no_taller(self)
}

// Says that the gaps of one row or column of so many photos would leave some room for the photos.
pub spec fn Extent.fits_strip(self, flow: Flow, count: Int, gap: Spacing) -> Bool {
  length = match flow {
    :row => @width.value()
    :column => @height.value()
  }

  @is_positive() and (count - 1) * gap.units * @scale.value() < length
}

pub spec fn Extent.has_no_more_area(self, other: Extent) -> Bool {
  at_most(
    @width.value() * @height.value(),
    @scale.value() * @scale.value(),
    other.width.value() * other.height.value(),
    other.scale.value() * other.scale.value(),
  )
}

// Returns -1, 0 or 1, as this area is less than, equal to or more than the other.
pub fn Extent.compare_area(self, other: Extent) -> Int {
  claim (result <= 0) == @has_no_more_area(other)

  area = @width.mul(@height).mul(other.scale.mul(other.scale))
  area.compare(other.width.mul(other.height).mul(@scale.mul(@scale)))
}

// Says that this is taller than the other, but by no more than `step`.
pub fn Extent.is_slightly_taller(self, other: Extent, step: Spacing) -> Bool {
  claim result == (not @is_no_taller(other) and @is_within_step(other, step))

  excess = @height.mul(other.scale).sub(other.height.mul(@scale))
  excess.sign() > 0 and excess.compare(@scale.mul(other.scale).mul_int(step.units)) <= 0
}

// Returns the nearest float to a length that has this scale.
pub fn Extent.approximate(self, length: Integer) -> F64 {
  length.divide_to_float(@scale) else panic("a length on a page is finite")
}

fn Extent.transposed(take self) -> Extent {
  Extent { width: @height, height: @width, scale: @scale }
}

// The sizes that a photo or a block of photos can take, which are the solutions of
//   per_width * width = per_height * height + offset
// The offset comes from the gaps, which stay the same as the photos grow.
pub type Shape { per_width: Integer, per_height: Integer, offset: Integer }
  claim @per_width.value() > 0 and @per_height.value() > 0

pub spec fn Shape.allows(self, size: Extent) -> Bool {
  @per_width.value() * size.width.value()
    == @per_height.value() * size.height.value() + @offset.value() * size.scale.value()
}

pub spec fn Extent.has_proportions(self, sides: Sides) -> Bool {
  @width.value() * sides.height.units == @height.value() * sides.width.units
}

pub spec fn Shape.is_of(self, proportions: Sides) -> Bool {
  @offset.value() == 0
    and @per_width.value() * proportions.width.units
      == @per_height.value() * proportions.height.units
}

pub fn Shape.of(proportions: Sides) -> Shape {
  claim result.is_of(proportions)

  common = proportions.width.units.gcd(proportions.height.units)
  Shape {
    per_width: Integer.from_int(proportions.height.units / common),
    per_height: Integer.from_int(proportions.width.units / common),
    offset: Integer.from_int(0),
  }
}

fn Shape.transposed(self) -> Shape {
  Shape { per_width: @per_height, per_height: @per_width, offset: @offset.neg() }
}

pub fn Shape.as_tall_as(self, size: Extent) -> Extent {
  claim @allows(result)
  claim result.height.value() * size.scale.value() == size.height.value() * result.scale.value()

  Extent {
    width: @per_height.mul(size.height).add(@offset.mul(size.scale)),
    height: size.height.mul(@per_width),
    scale: size.scale.mul(@per_width),
  }
}

pub fn Shape.as_wide_as(self, size: Extent) -> Extent {
  claim @allows(result)
  claim result.width.value() * size.scale.value() == size.width.value() * result.scale.value()

  @transposed().as_tall_as(size.transposed()).transposed()
}

pub fn Shape.smaller(self, a: Extent, b: Extent) -> Extent {
  proved require @allows(a) and @allows(b)
  claim result == a or result == b
  claim result.fits_in(a) and result.fits_in(b)

  proof sides_grow_together(self, a, b)
  if a.height.mul(b.scale).compare(b.height.mul(a.scale)) <= 0 { a } else { b }
}

pub fn Shape.largest_in(self, room: Extent) -> Extent {
  claim @allows(result) and result.fits_in(room)
  claim result.spans(room)

  @smaller(@as_tall_as(room), @as_wide_as(room))
}

// Both shapes get the same height, and their widths and the gap add up.
fn Shape.beside(self, second: Shape, gap: Spacing) -> Shape {
  per_width = @per_width.mul(second.per_width)
  offsets = @offset.mul(second.per_width).add(second.offset.mul(@per_width))
  Shape {
    per_height: @per_height.mul(second.per_width).add(second.per_height.mul(@per_width)),
    offset: offsets.add(per_width.mul_int(gap.units)),
    per_width,
  }
}

// The equation of a row or a column of `a` and `b`. `rest_fits` proves that it's the right one.
pub spec fn Shape.joins(self, a: Shape, b: Shape, flow: Flow, gap: Spacing) -> Bool {
  (a_width, a_height, a_offset) = (a.per_width.value(), a.per_height.value(), a.offset.value())
  (b_width, b_height, b_offset) = (b.per_width.value(), b.per_height.value(), b.offset.value())
  match flow {
    :row => @per_width.value() == a_width * b_width
      and @per_height.value() == a_height * b_width + b_height * a_width
      and @offset.value() == a_offset * b_width + b_offset * a_width + gap.units * a_width * b_width
    :column => @per_height.value() == a_height * b_height
      and @per_width.value() == a_height * b_width + b_height * a_width
      and @offset.value()
        == a_offset * b_height + b_offset * a_height - gap.units * a_height * b_height
  }
}

// Says that this is the shape of one row or column of photos, whose gaps add up to `gaps`.
pub spec fn Shape.is_strip(self, flow: Flow, gaps: Int) -> Bool {
  match flow {
    :row => @offset.value() == gaps * @per_width.value()
    :column => @offset.value() == -gaps * @per_height.value()
  }
}

// Returns the shape of a row or a column of two blocks.
pub fn Flow.join(self, first: Shape, second: Shape, gap: Spacing) -> Shape {
  claim result.joins(first, second, self, gap)

  match self {
    :row => first.beside(second, gap)
    :column => first.transposed().beside(second.transposed(), gap).transposed()
  }
}

// x and y are its top left corner, over the scale of its size.
pub data Rect { x: Integer, y: Integer, size: Extent }

pub spec fn Rect.scale(self) -> Int { @size.scale.value() }
pub spec fn Rect.left(self) -> Int { @x.value() }
pub spec fn Rect.top(self) -> Int { @y.value() }
pub spec fn Rect.right(self) -> Int { @x.value() + @size.width.value() }
pub spec fn Rect.bottom(self) -> Int { @y.value() + @size.height.value() }

pub spec fn Rect.holds(self, inner: Rect) -> Bool {
  at_most(@left(), @scale(), inner.left(), inner.scale())
    and at_most(@top(), @scale(), inner.top(), inner.scale())
    and at_most(inner.right(), inner.scale(), @right(), @scale())
    and at_most(inner.bottom(), inner.scale(), @bottom(), @scale())
}

// Says that all of this is left of `next` or above it, by at least a gap.
pub spec fn Rect.comes_before(self, next: Rect, gap: Spacing) -> Bool {
  at_most(@right() + gap.units * @scale(), @scale(), next.left(), next.scale())
    or at_most(@bottom() + gap.units * @scale(), @scale(), next.top(), next.scale())
}

pub spec fn Rect.shares_center(self, other: Rect) -> Bool {
  (other.left() + other.right()) * @scale() == (@left() + @right()) * other.scale()
    and (other.top() + other.bottom()) * @scale() == (@top() + @bottom()) * other.scale()
}

// Returns a rectangle of that size in the middle of this one.
pub fn Rect.center(self, size: Extent) -> Rect {
  claim result.size.fits_in(size) and size.fits_in(result.size)
  claim if size.fits_in(@size) { @holds(result) }
  claim @shares_center(result)

  factor = @size.scale.mul_int(2)
  centered = Rect {
    x: @x.mul_int(2).add(@size.width).mul(size.scale).sub(size.width.mul(@size.scale)),
    y: @y.mul_int(2).add(@size.height).mul(size.scale).sub(size.height.mul(@size.scale)),
    size: Extent {
      width: size.width.mul(factor),
      height: size.height.mul(factor),
      scale: size.scale.mul(factor),
    },
  }

  proof centered_is_inside(self, centered)
  centered
}

fn Rect.transposed(take self) -> Rect { Rect { x: @y, y: @x, size: @size.transposed() } }

// Says that `a` and `b` are exactly a gap apart, and that their other edges are this rectangle's.
pub spec fn Rect.is_cut_into(self, a: Rect, b: Rect, flow: Flow, gap: Spacing) -> Bool {
  a.scale() == b.scale()
    and a.left() * @scale() == @left() * a.scale()
    and a.top() * @scale() == @top() * a.scale()
    and b.right() * @scale() == @right() * b.scale()
    and b.bottom() * @scale() == @bottom() * b.scale()
    and match flow {
      :row => b.left() - a.right() == gap.units * a.scale()
        and a.top() == b.top()
        and a.bottom() == b.bottom()
      :column => b.top() - a.bottom() == gap.units * a.scale()
        and a.left() == b.left()
        and a.right() == b.right()
    }
}

fn Rect.cut_row(self, first: Shape, gap: Spacing) -> (Rect, Rect) {
  size = first.as_tall_as(@size)
  left = Rect { x: @x.mul(first.per_width), y: @y.mul(first.per_width), size }
  used = size.width.add(size.scale.mul_int(gap.units))
  rest = Extent { ..size, width: @size.width.mul(first.per_width).sub(used) }
  (left, Rect { x: left.x.add(used), y: left.y, size: rest })
}

// Returns a rectangle of the first shape, and what's left after it and a gap.
pub fn Rect.cut(self, flow: Flow, first: Shape, gap: Spacing) -> (Rect, Rect) {
  claim @is_cut_into(result.0, result.1, flow, gap)
  claim first.allows(result.0.size)

  match flow {
    :row => @cut_row(first, gap)
    :column => {
      (top, rest) = @transposed().cut_row(first.transposed(), gap)
      (top.transposed(), rest.transposed())
    }
  }
}
