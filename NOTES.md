# Notes

## Open questions about the spec
- **Is a layout one page, one spread or a whole album?** Any of them: `--pages` says how many pages
  the photos are shared over. Pages 1 and 2 face each other, then 3 and 4, and so on. The page size
  is that of one page, so the fold is a page's edge, and a layout of one page has no fold.
- **Is the space across the fold a gap?** Only when the photos fill the width of both pages. It's
  never less than a gap, and any more is leftover margin.
- **The smallest picture of what?** Of the whole layout, by area. A favorite that ties for smallest
  counts as the smallest.
- **What does a limit measure?** The photo's longer side as printed, in the page's unit.
- **Should rounded numbers keep the rules?** They can't keep them all. `--decimals` keeps each photo
  within its limit and on its page, and gives up exact proportions and equal gaps.
- **Should a photo be shrunk to spare a favorite?** It is: sparing the favorites comes before any
  score. Beside a favorite with `max=30`, an ordinary photo may get 28 by 19 on a page of 300. The
  alternative is not to count a favorite that's already at its limit.
- **How far should the search go to spare a favorite?** A page break stays within three photos of an
  even share, so it misses a spread that needs eight photos on the left and one on the right. Trying
  more breaks would be slower, and would give lopsided spreads.
- **Is a favorite spared if it's larger by under a billionth?** In choosing which layouts to print,
  that's a tie, but the printed ones are ranked by their exact areas. So a larger `--top` can bring
  such a layout to the front. The alternative is a slower search, in exact numbers.
- **May a name start with a time of day?** It may, as in `16:30 toast 3:2`. The price is that
  `8:10 was 4:5` is read as a 4:5 photo, where other lines with two proportions are refused.

## Rules that must always hold
1. Every photo appears once, in story order.
2. No photo is cropped or stretched: it keeps its exact proportions.
3. All the gaps on a page are equal, the edges line up, and no photo overlaps another.
4. No photo is enlarged beyond its stated limit.
5. No photo lies across the fold, or runs off its page.
6. A layout that makes a favorite the smallest picture ranks below every one that doesn't.

## Other rules
- The score is the square root of the product of two geometric means: of each photo's area over its
  ideal area, and of the part of each page that its block of photos fills. A favorite's ideal area,
  and its weight in the mean, is 2.5 times another photo's. A page counts as 0.7 times as full if
  its smallest picture is a favorite, unless it has only favorites.
- Every page gets a photo.
- If the search finds nothing, each page gets an even share in a single row, or else a single
  column, with a score of 0. That's for photos so tiny beside the gaps that the search can't see them.
- A line of the list ends in LF, CR LF, CR or any other Unicode line break, any Unicode space parts
  its words, and byte-order marks are ignored. It's a comment if it starts with `#`, and later in a
  line a comment starts at a `#` that stands alone.
- A line is refused if the photo's name has proportions, `*`, `max=` or the word `favorite` in it,
  in capitals or not.
