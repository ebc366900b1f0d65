# Notes

## Open questions about the spec
None.

## Rules that must always hold
1. Every photo appears once, in story order.
2. No photo is cropped or stretched: it keeps its exact proportions.
3. All the gaps on a page are equal, the edges line up, and no photo overlaps another.
4. No photo is enlarged beyond its stated limit.
5. No photo lies across the fold, or runs off its page.
6. A layout that makes a favorite the smallest picture ranks below every one that doesn't.
7. No printed layout breaks a direction, even to spare a favorite.
8. Directions are refused as impossible only if no sharing of the photos could obey them.
9. Leveling never moves a photo to another page, or rearranges a page's rows and columns.
10. Leveling never enlarges a photo, or takes more than `--level` off a block's height.
11. Nothing is leveled without `--level`. With it, the same layouts are chosen, and each keeps its score.
12. `--decimals` keeps each photo within its limit and on its page. Unless one of those overrides it, edges
    that line up still do, also across the fold, and a gap that its places can express stays exact.
    Rules 2 and 3 are otherwise about the exact rectangles.

## Other rules
- A layout is a page, a spread or a whole album, as `--pages` says. Pages 1 and 2 face each other, then
  3 and 4, and so on. The fold is a page's edge, and a layout of one page has no fold.
- The space across the fold is never less than a gap. It's exactly a gap only when the photos fill the
  width of both pages, and any more is leftover margin.
- The smallest picture is that of the whole layout, by area. A favorite that ties for smallest counts as
  the smallest.
- A limit measures the photo's longer side as printed, in the page's unit.
- `--decimals` measures each edge from its own page's corner. So a gap across the fold only stays exact
  if those places can express the page's width too.
- Sparing the favorites comes before any score, so an ordinary photo is shrunk if that spares one, even
  one that's at its limit.
- In a list without directions, a page break stays within three photos of an even share, even where
  going further would spare a favorite.
- In choosing which layouts to print, a favorite that's larger by under a billionth ties for smallest.
  The printed ones are ranked by their exact areas, so a larger `--top` can bring such a layout first.
- A name may start with a time of day, as in `16:30 toast 3:2`. So `8:10 was 4:5` is a 4:5 photo, where
  other lines with two proportions are refused. Those include `16:30. toast 3:2` and `16:30, toast 3:2`.
- The score is the square root of the product of two geometric means: of each photo's area over its
  ideal area, and of the part of each page that its block of photos fills. A favorite's ideal area,
  and its weight in the mean, is 2.5 times another photo's. A page counts as 0.7 times as full if
  its smallest picture is a favorite, unless it has only favorites.
- A page scores below a grid if putting that grid in its place would raise the layout's score, by more
  than a billionth. A grid's rows all have the same number of photos.
- Every page gets a photo.
- If the search finds nothing, each page gets a single row, or else a single column, with a score of 0.
  The photos are shared evenly, or as the directions allow. That's for photos so tiny beside the gaps
  that the search can't see them. No page of such a layout is scored, or compared with a grid.
- A line of the list ends in LF, CR LF, CR or any other Unicode line break, any Unicode space parts
  its words, and byte-order marks are ignored. It's a comment if it starts with `#`, and later in a
  line a comment starts at a `#` that stands alone.
- But a line that starts with `#` and a digit is refused if any later word is proportions, even one
  after a lone `#`.
- In checking a name, a comma, a semicolon or a `#` also parts words, and the brackets and quotation marks
  are all of Unicode's, with `<`, `>` and the backtick. The number after `max` may end in `mm`, `cm`, `in`,
  `pt` or `px`. One after a `#` doesn't count, so `max #2` is a name.
- The directions are `new page`, `new spread`, `together N` and `own page N`. All of them apply, however
  they overlap. N is written in digits alone.
- Punctuation is also disregarded in checking whether a name starts with a direction, so
  `(own page) kiss 3:2` and `New page: kiss 3:2` are refused.
- A page count is allowed if the photos can be shared over that many pages, obeying every direction,
  whatever their sizes. The nearest allowed count is the larger on a tie.
- Without `--pages`, the story is cut wherever a direction demands a break. Each piece gets a page for
  every five photos or part of five, but no more than its groups let it fill. The total is rounded up to
  even at each `new spread` and at the end, and then the nearest allowed count is used.
- Directions are refused for the first of these that occurs, at its earliest line: a bad N or too few
  photos, a break inside a group, a `new spread` that can't follow an even number of pages, and a
  `--pages` that isn't allowed.
- A photo's line that can't be read ranks with a bad N and too few photos, and the earliest is reported.
  It counts as a photo, so that a slip in it isn't blamed on the group above.
- A line without proportions is refused as a direction if a direction's words are followed by just one
  more, or by a number, as in `together forever`, `new page 2` and `together 3 photos`. Otherwise, as in
  `together at last`, it's refused as a photo.
- With directions, up to six photos get the best of all the layouts that obey, and a layout is found
  whenever they can be obeyed with few enough photos on each page for one row or one column.
- A spread is leveled even if that changes whether a favorite is the smallest picture. The heading's
  warning and rule 6 go by the leveled sizes. A layout that wasn't chosen is never brought in, even if it
  alone would now spare the favorites.
- A spread is left alone, without a message, if its taller block's gaps would leave a photo no room at the
  shorter height, since rules 1 to 3 come first. There's no least size for a leveled photo.
