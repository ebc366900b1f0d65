// Quick, approximate blocks for the search to compare. They follow the solver's equations in
// floating point, and only decide what's worth solving exactly.
import ./album { Album }
import ./geometry { Flow }
import ./photos { Photo }
import ./safety { Safety, of_picture }
import ./solver { Nest }

// How many times an ordinary photo's area a favorite would ideally have.
const favorite_weight = 2.5

// A smaller photo on some far page is little comfort, so a page on which a favorite is smaller than
// all the ordinary photos counts as only this full.
const slight_factor = 0.7

// Two sizes that are closer than this, as a ratio, may be equal but for rounding.
const tolerance = 1.000_000_001

// The areas of the smallest favorite and of the smallest other photo, or infinity if there's none.
pub data Smallest { favorite: F64 = F64.infinity(), other: F64 = F64.infinity() }

pub fn Smallest.merge(self, more: Smallest) -> Smallest {
  Smallest { favorite: min(@favorite, more.favorite), other: min(@other, more.other) }
}

fn Smallest.times(self, factor: F64) -> Smallest {
  Smallest { favorite: @favorite * factor, other: @other * factor }
}

pub fn Smallest.is_favorite(self) -> Bool { @favorite <= @other * tolerance }

pub fn Smallest.safety(self) -> Safety {
  if @is_favorite() { of_picture(@favorite, true) } else { of_picture(@other * tolerance, false) }
}

// How good some pages are. The scores of an album's pages add up to 0 if they're all full and each
// photo has its ideal share of them, and otherwise to less.
pub data Rating { score: F64 = 0.0, smallest: Smallest = Smallest {} }

fn Rating.plus(self, more: Rating) -> Rating {
  Rating { score: @score + more.score, smallest: @smallest.merge(more.smallest) }
}

// Turns an album's score into a fraction, which is 1 for a perfect album of any length.
pub fn quality(score: F64, page_count: Int) -> F64 { (score / F64(page_count)).exp().sqrt() }

// What the search needs to know of a block, whose width is `slope * height + offset`.
pub data Outline {
  flow: Flow?,  // A single photo has none.
  count: Size,
  weight: F64,
  slope: F64,
  offset: F64,
  min_height: F64,  // Where the gaps would squeeze one of its photos to nothing.
  max_height: F64,  // Where it meets the frame, or one of its photos meets its limit.

  // These two take each photo's area as its share of the block's, as if there were no gaps.
  balance: F64,  // The sum of weight * ln(area / weight).
  smallest: Smallest,
}

fn Outline.width_at(self, height: F64) -> F64 { @slope * height + @offset }
fn Outline.height_at(self, width: F64) -> F64 { (width - @offset) / @slope }
pub fn Outline.max_area(self) -> F64 { @max_height * @width_at(@max_height) }
pub fn Outline.fits(self) -> Bool { @min_height * tolerance < @max_height }

pub type Parts = photo | pair(Flow, Frozen<Sketch>, Frozen<Sketch>)
pub data Sketch { outline: Outline, parts: Parts }

pub fn Sketch.nest(self) -> Nest {
  match @parts {
    :photo => :photo
    :pair(flow, first, second) => :pair(flow, first.outline.count, first.nest(), second.nest())
  }
}

// A page's frame, its gap, and the weight of the photos on an average page.
pub data Canvas { width: F64, height: F64, gap: F64, weight: F64 }

fn weight_of(photo: Photo) -> F64 {
  if photo.is_favorite { favorite_weight } else { 1.0 }
}

pub fn Canvas.new(story: [Photo], book: Album) -> Canvas {
  frame = book.frame(book.side(0)).size
  Canvas {
    width: frame.approximate(frame.width),
    height: frame.approximate(frame.height),
    gap: F64(book.gap.units),
    weight: story.sum(weight_of) / F64(book.page_count),
  }
}

pub fn Canvas.outline_of(self, photo: Photo) -> Outline {
  slope = F64(photo.proportions.width) / F64(photo.proportions.height)
  limit = photo.limit.map(length => F64(length.units)) else F64.infinity()
  weight = weight_of(photo)
  Outline {
    flow: none,
    count: 1,
    weight,
    slope,
    offset: 0.0,
    min_height: 0.0,
    max_height: min(min(@height, limit), min(@width, limit) / slope),
    balance: -weight * weight.ln(),
    smallest: if photo.is_favorite { Smallest { favorite: 1.0 } } else { Smallest { other: 1.0 } },
  }
}

pub fn Canvas.join(self, flow: Flow, a: Outline, b: Outline) -> Outline {
  // The wider shape takes more of a row, and less of a column.
  slopes = a.slope + b.slope
  (a_share, b_share) = match flow {
    :row => (a.slope / slopes, b.slope / slopes)
    :column => (b.slope / slopes, a.slope / slopes)
  }

  (slope, offset) = match flow {
    :row => (slopes, a.offset + b.offset + @gap)
    :column => (a.slope * a_share, (a.offset - @gap * a.slope) * a_share + b.offset * b_share)
  }

  (min_height, max_height) = match flow {
    :row => (max(a.min_height, b.min_height), min(a.max_height, b.max_height))
    :column => (
      @stack_height(a, b, max(a.width_at(a.min_height), b.width_at(b.min_height))),
      @stack_height(a, b, min(a.width_at(a.max_height), b.width_at(b.max_height))),
    )
  }

  Outline {
    flow,
    count: a.count + b.count,
    weight: a.weight + b.weight,
    slope,
    offset,
    min_height,
    max_height: min(max_height, min(@height, (@width - offset) / slope)),
    balance: a.balance + b.balance + a.weight * a_share.ln() + b.weight * b_share.ln(),
    smallest: a.smallest.times(a_share).merge(b.smallest.times(b_share)),
  }
}

fn Canvas.stack_height(self, a: Outline, b: Outline, width: F64) -> F64 {
  a.height_at(width) + @gap + b.height_at(width)
}

// Returns the area that photos of this total weight would ideally have.
pub fn Canvas.share(self, weight: F64) -> F64 { @width * @height * weight / @weight }

// The logarithm makes a tiny photo cost more than a huge one gains.
fn Canvas.size_score(self, outline: Outline, area: F64) -> F64 {
  (outline.balance + outline.weight * (area / @share(1.0)).ln()) / @weight
}

fn Canvas.fill_score(self, area: F64) -> F64 { (area / (@width * @height)).ln() }

// Guesses the score of a block that has this area, without visiting its photos.
pub fn Canvas.estimate(self, outline: Outline, area: F64) -> F64 {
  @size_score(outline, area) + @fill_score(area)
}

// Guesses the score of a page before its photos are nested, but for a term that adds up to the same
// in every album. `reach` is the sum of the areas that they could each have alone.
pub fn Canvas.guess(self, weight: F64, reach: F64) -> F64 {
  area = min(reach, @width * @height)
  weight * (area / @share(weight)).ln() / @weight + @fill_score(area)
}

// Rates a sketch as a whole page, from the real sizes of its photos.
pub fn Canvas.rate(self, sketch: Sketch) -> Rating {
  sizes = @rate_photos(sketch, sketch.outline.max_height)
  is_slight = sizes.smallest.is_favorite() and sizes.smallest.other.is_finite()
  penalty = if is_slight { F64(slight_factor).ln() } else { 0.0 }
  sizes.plus(Rating { score: @fill_score(sketch.outline.max_area()) + penalty })
}

fn Canvas.rate_photos(self, sketch: Sketch, height: F64) -> Rating {
  outline = sketch.outline
  width = outline.width_at(height)
  match sketch.parts {
    :photo => {
      area = width * height
      Rating { score: @size_score(outline, area), smallest: outline.smallest.times(area) }
    }
    :pair(:row, first, second) => @rate_photos(first, height).plus(@rate_photos(second, height))
    :pair(:column, first, second) => {
      upper = @rate_photos(first, first.outline.height_at(width))
      upper.plus(@rate_photos(second, second.outline.height_at(width)))
    }
  }
}
