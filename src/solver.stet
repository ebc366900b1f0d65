// Works out the exact rectangles of one page, once it's known how its photos are nested.
import ./geometry { Flow, Extent, Rect, Shape }
import ./measure { Count, Sides, Spacing }
import ./photos { Photo }

part proofs/solver

// How a run of photos is nested. A row of three is a photo beside a row of two.
pub type Nest = photo | pair(flow: Flow, first_count: Size, first: Nest, second: Nest)

// A strip is a single row, or a single column.
pub spec fn Nest.is_strip(self, flow: Flow) -> Bool {
  :pair(own, _, first, second) = self else return true
  own == flow and first.is_strip(flow) and second.is_strip(flow)
}

pub fn Nest.strip(flow: Flow, count: Count) -> Nest {
  claim result.is_strip(flow)

  if count == 1 { return :photo }
  half = count / 2
  :pair(flow, half, Nest.strip(flow, half), Nest.strip(flow, count - half))
}

pub spec fn is_within_limit(photo: Photo, size: Extent) -> Bool {
  limit = photo.limit else return true
  size.width.value() <= limit.units * size.scale.value()
    and size.height.value() <= limit.units * size.scale.value()
}

// Says that the photo's longer side is at least as long as its limit.
pub spec fn reaches_limit(photo: Photo, size: Extent) -> Bool {
  limit = photo.limit else return false
  size.width.value() >= limit.units * size.scale.value()
    or size.height.value() >= limit.units * size.scale.value()
}

// A photo in its place on a page.
pub type Picture { pub readonly photo: Photo, pub readonly rect: Rect }
  claim @rect.size.is_positive()
  claim @rect.size.has_proportions(@photo.proportions)
  claim is_within_limit(@photo, @rect.size)

// Says that each picture is left of or above all the later ones, and at least a gap from them.
pub spec fn are_apart(pictures: [Picture], gap: Spacing) -> Bool {
  every j in 0..pictures.size {
    every i in 0..j { pictures[i].rect.comes_before(pictures[j].rect, gap) }
  }
}

// Says that the pictures fill `whole` as nested rows and columns, with exactly one gap at each cut.
pub spec fn are_tiled(pictures: [Picture], whole: Rect, gap: Spacing) -> Bool {
  decreases pictures.size

  if pictures.size == 1 { return pictures[0].rect == whole }
  any count in 1..pictures.size {
    any a: Rect {
      any b: Rect {
        are_tiled(pictures[..count], a, gap)
          and are_tiled(pictures[count..], b, gap)
          and (whole.is_cut_into(a, b, :row, gap) or whole.is_cut_into(a, b, :column, gap))
      }
    }
  }
}

// Says that no picture is wider or taller than it was.
pub spec fn are_no_larger(pictures: [Picture], before: [Picture]) -> Bool {
  pictures.size == before.size
    and every i in 0..pictures.size { pictures[i].rect.size.fits_in(before[i].rect.size) }
}

// Says that pictures which together have this size can't be enlarged: they span the room, or one of
// them has reached its limit.
pub spec fn cannot_grow(pictures: [Picture], size: Extent, room: Extent) -> Bool {
  size.spans(room) or any picture in pictures { reaches_limit(picture.photo, picture.rect.size) }
}

type Parts = photo(Photo) | pair(Flow, Block, Block)

// A nest with its equation solved. At any size up to `largest`, its photos are within their limits.
// At that size one of them reaches its limit, or spans the room.
type Block { parts: Parts, gap: Spacing, room: ProofOnly<Extent>, shape: Shape, largest: Extent }
  claim @shape.allows(@largest)
  claim if @parts is :photo(photo) {
    @shape.is_of(photo.proportions) and is_within_limit(photo, @largest)
  }
  claim if @parts is :photo(photo) { reaches_limit(photo, @largest) or @largest.spans(@room) }
  claim if @parts is :pair(flow, first, second) {
    first.gap == @gap
      and second.gap == @gap
      and @shape.joins(first.shape, second.shape, flow, @gap)
      and is_no_thicker(@largest, first.largest, flow)
      and is_no_thicker(@largest, second.largest, flow)
  }
  claim if @parts is :pair(flow, first, second) {
    first.room == @room
      and second.room == @room
      and (is_no_thicker(first.largest, @largest, flow)
        or is_no_thicker(second.largest, @largest, flow))
  }

// Compares the side that the parts of a row or a column have in common.
spec fn is_no_thicker(a: Extent, b: Extent, flow: Flow) -> Bool {
  match flow {
    :row => a.is_no_taller(b)
    :column => a.is_no_wider(b)
  }
}

spec fn Block.photos(self) -> [Photo] {
  match @parts {
    :photo(photo) => [photo]
    :pair(_, first, second) => first.photos() + second.photos()
  }
}

spec fn Block.is_strip(self, flow: Flow) -> Bool {
  :pair(own, first, second) = @parts else return true
  own == flow and first.is_strip(flow) and second.is_strip(flow)
}

// Says that the pictures fill `whole` in this block's own rows and columns.
spec fn Block.is_placed(self, pictures: [Picture], whole: Rect) -> Bool {
  @shape.allows(whole.size) and match @parts {
    :photo(photo) => pictures.size == 1 and pictures[0].photo == photo and pictures[0].rect == whole
    :pair(flow, first, second) => {
      count = first.photos().size
      count <= pictures.size and any a: Rect {
        any b: Rect {
          whole.is_cut_into(a, b, flow, @gap)
            and first.is_placed(pictures[..count], a)
            and second.is_placed(pictures[count..], b)
        }
      }
    }
  }
}

// Says that the block can be placed in that much room, with some for every photo.
spec fn Block.has_room_in(self, size: Extent) -> Bool {
  any pictures: [Picture] {
    any whole: Rect { @is_placed(pictures, whole) and whole.size.fits_in(size) }
  }
}

fn Block.of_photo(photo: Photo, room: Extent, gap: Spacing) -> Block {
  claim result.photos() == [photo] and result.gap == gap and result.room == room
  claim result.parts is :photo(_)

  shape = Shape.of(photo.proportions)
  largest = match photo.limit {
    some(limit) => shape.largest_in(Extent.of(Sides { width: limit, height: limit }))
    none => shape.largest_in(room)
  }

  Block { parts: :photo(photo), gap, room: proof_only(room), shape, largest }
}

fn Block.of_pair(flow: Flow, take first: Block, take second: Block) -> Block {
  proved require first.gap == second.gap and first.room == second.room
  claim result.photos() == (old first).photos() + (old second).photos()
  claim result.gap == old first.gap and result.room == old first.room
  claim result.parts == :pair(flow, old first, old second)

  shape = flow.join(first.shape, second.shape, first.gap)
  (by_first, by_second) = match flow {
    :row => (shape.as_tall_as(first.largest), shape.as_tall_as(second.largest))
    :column => (shape.as_wide_as(first.largest), shape.as_wide_as(second.largest))
  }

  largest = shape.smaller(by_first, by_second)
  proof geometry.fitting_chains(largest, by_first, first.largest)
  proof geometry.fitting_chains(largest, by_second, second.largest)
  Block { gap: first.gap, room: first.room, parts: :pair(flow, first, second), shape, largest }
}

fn Block.new(nest: Nest, run: [Photo], room: Extent, gap: Spacing) -> Block {
  claim result.photos() == run and result.gap == gap and result.room == room
  claim every flow: Flow { result.is_strip(flow) == nest.is_strip(flow) }

  match nest {
    :photo => {
      [photo] = run else panic("a nest has a place for each photo")
      Block.of_photo(photo, room, gap)
    }
    :pair(flow, count, first, second) => Block.of_pair(
      flow,
      Block(first, run[..count], room, gap),
      Block(second, run[count..], room, gap),
    )
  }
}

// Returns none if the gaps leave no room for one of the photos.
fn Block.place(self, rect: Rect) -> List<Picture>? {
  proved require @shape.allows(rect.size)
  proved require rect.size.is_no_wider(@largest) or rect.size.is_no_taller(@largest)
  claim if result is some(pictures) { pictures.map(picture => picture.photo) == @photos() }
  claim if result is some(pictures) {
    every picture in pictures { rect.holds(picture.rect) }
  }

  claim if result is some(pictures) { rect.size.is_positive() and are_apart(pictures, @gap) }
  claim if result is some(pictures) { are_tiled(pictures, rect, @gap) }
  claim if result is some(pictures) { @is_placed(pictures, rect) }
  claim if result is some(pictures) and @largest.fits_in(rect.size) {
    cannot_grow(pictures, rect.size, @room)
  }

  claim if @has_room_in(rect.size) { result is not none }
  claim every flow: Flow {
    if @is_strip(flow) and rect.size.has_thickness(flow) { result is not none }
  }

  proof geometry.sides_grow_together(@shape, rect.size, @largest)
  match @parts {
    :photo(photo) => {
      if not rect.size.has_area() { return none }

      // Solving its own equation is what keeps a photo from being cropped.
      proof geometry.shape_keeps_proportions(@shape, photo.proportions, rect.size)
      proof smaller_is_within_limit(photo, rect.size, @largest)
      proof larger_reaches_limit(photo, rect.size, @largest)
      [Picture { photo, rect }]
    }
    :pair(flow, first, second) => {
      (a, b) = rect.cut(flow, first.shape, @gap)
      proof geometry.rest_fits(rect, a, b, @shape, first.shape, second.shape, flow, @gap)
      proof thickness_chains(a.size, rect.size, @largest, first.largest, flow)
      proof thickness_chains(b.size, rect.size, @largest, second.largest, flow)
      proof parts_have_room(self, rect, a, b)
      in_a = try first.place(a)
      in_b = try second.place(b)
      proof geometry.parts_stay_inside(rect, a, b, flow, @gap)
      proof pictures_combine(rect, a, b, in_a, in_b, @gap)
      proof tilings_combine(rect, a, b, flow, in_a, in_b, @gap)
      proof placings_combine(self, rect, a, b, in_a, in_b)
      proof part_is_at_its_largest(first, a, rect, @largest, flow)
      proof part_is_at_its_largest(second, b, rect, @largest, flow)
      proof part_stops_whole(in_a, a, rect, @room)
      proof part_stops_whole(in_b, b, rect, @room)
      in_a + in_b
    }
  }
}

// The pictures of one page, and the rectangle that they fill together with their gaps.
pub type Page {
  pub readonly bounds: Rect,
  pub readonly pictures: List<Picture>,
  block: Frozen<Block>,
}
  claim @pictures.map(picture => picture.photo) == @block.photos()
  claim @block.is_placed(@pictures, @bounds) and @bounds.size.is_no_taller(@block.largest)

pub spec fn Page.gap(self) -> Spacing { @block.gap }

// Says that both pages have the same photos, in the same rows and columns, with the same gaps.
pub spec fn Page.is_arranged_like(self, other: Page) -> Bool {
  @pictures.map(picture => picture.photo) == other.pictures.map(picture => picture.photo)
    and other.block.is_placed(@pictures, @bounds)
    and @gap() == other.gap()
}

// Says that the page's rows and columns can have that height, with some room for every photo.
pub spec fn Page.can_be_as_tall(self, size: Extent) -> Bool {
  any other: Page {
    other.is_arranged_like(self) and other.bounds.size.is_as_tall(size)
  }
}

// Says that the pictures are in the middle of the frame, and as large as it and their limits allow.
pub spec fn Page.makes_most_of(self, frame: Rect) -> Bool {
  frame.shares_center(@bounds) and cannot_grow(@pictures, @bounds.size, frame.size)
}

// Makes the photos as large as the frame and their limits allow, in the middle of the frame.
// Returns none if the gaps leave no room for one of them.
pub fn solve(nest: Nest, run: [Photo], frame: Rect, gap: Spacing) -> Page? {
  claim if result is some(page) { page.pictures.map(picture => picture.photo) == run }
  claim if result is some(page) {
    every picture in page.pictures { frame.holds(picture.rect) }
  }

  claim if result is some(page) { are_apart(page.pictures, gap) }
  claim if result is some(page) { are_tiled(page.pictures, page.bounds, gap) }
  claim if result is some(page) { page.makes_most_of(frame) }
  claim if result is some(page) { frame.holds(page.bounds) and page.gap() == gap }
  claim every flow: Flow {
    if nest.is_strip(flow) and frame.size.fits_strip(flow, run.size, gap) { result is not none }
  }

  block = Block(nest, run, frame.size, gap)
  filling = block.shape.largest_in(frame.size)
  size = block.shape.smaller(filling, block.largest)
  bounds = frame.center(size)
  proof geometry.same_size_is_allowed(block.shape, size, bounds.size)
  proof geometry.fitting_chains(size, filling, frame.size)
  proof geometry.fitting_chains(bounds.size, size, block.largest)
  proof geometry.fitting_chains(frame.size, size, bounds.size)
  prove every flow: Flow {
    if block.is_strip(flow) and frame.size.fits_strip(flow, run.size, gap) {
      bounds.size.has_thickness(flow)
    }
  } by {
    strip_adds_up(block, flow)
    geometry.spanning_strip_has_thickness(block.shape, filling, frame.size, flow, run.size, gap)
  }

  pictures = try block.place(bounds)
  Page { bounds, pictures, block: Frozen.of(block) }
}

// Solves the same rows and columns again, around the same center, to be just as tall as `shorter`.
// Returns none if the gaps then leave no room for one of the photos.
pub fn Page.shrunk_to(self, shorter: Extent) -> Page? {
  proved require shorter.is_no_taller(@bounds.size)
  claim (result is not none) == @can_be_as_tall(shorter)
  claim if result is some(page) { page.bounds.size.is_as_tall(shorter) }
  claim if result is some(page) {
    @bounds.shares_center(page.bounds) and @bounds.holds(page.bounds)
  }

  claim if result is some(page) { page.is_arranged_like(self) }
  claim if result is some(page) { are_no_larger(page.pictures, @pictures) }
  claim if result is some(page) {
    are_tiled(page.pictures, page.bounds, @gap())
      and are_apart(page.pictures, @gap())
      and every picture in page.pictures { page.bounds.holds(picture.rect) }
  }

  size = @block.shape.as_tall_as(shorter)
  bounds = @bounds.center(size)
  proof geometry.same_size_is_allowed(@block.shape, size, bounds.size)
  proof geometry.fitting_chains(bounds.size, size, shorter)
  proof geometry.fitting_chains(shorter, size, bounds.size)
  proof geometry.fitting_chains(bounds.size, shorter, @bounds.size)
  proof geometry.fitting_chains(bounds.size, @bounds.size, @block.largest)
  proof geometry.fitting_chains(size, shorter, @bounds.size)
  proof geometry.sides_grow_together(@block.shape, size, @bounds.size)
  proof height_gives_room(self, shorter, bounds.size)
  pictures = try @block.place(bounds)
  proof pictures_shrink_with_block(@block, pictures, bounds, @pictures, @bounds)
  Page { bounds, pictures, block: @block }
}
