# Notes

## Open questions about the spec
None.

## Rules that must always hold
1. Every photo appears once, in story order.
2. No photo is cropped or stretched: it keeps its exact proportions.
3. All the gaps on a page are equal, the edges line up, and no photo overlaps another.
4. No photo is enlarged beyond its stated limit.
5. No photo lies across the fold, or runs off its page.
6. A layout that makes a favorite the smallest picture ranks below every one that doesn't.
7. No printed layout breaks a direction, even to spare a favorite.
8. Directions are refused as impossible only if no sharing of the photos could obey them.
9. Leveling only happens with `--level`, and changes neither which layouts are chosen nor their scores. It
   never moves a photo to another page, rearranges a page's rows and columns, enlarges a photo, or takes
   more than `--level` off a block's height.
10. `--decimals` keeps each photo within its limit and on its page. Unless one of those overrides it, edges
    that line up still do, also across the fold, and a gap that its places can express stays exact. For the
    gap across the fold, they have to express the page's width too. Rules 2 and 3 are otherwise about the
    exact rectangles.

## Other rules

### Reading the list
- A line of the list ends in LF, CR LF, CR or any other Unicode line break, any Unicode space parts
  its words, and byte-order marks are ignored.
- Later than a line's start, a comment begins only at a `#` that stands alone. In a line that starts with
  `#` and a digit, proportions get it refused even after such a `#`.
- The time of day that may start a name is anything that looks like one, so `8:10 was 4:5` is a 4:5 photo.
  But `16:30. toast 3:2` and `16:30, toast 3:2` are refused for having two proportions.
- In checking a name, a comma, a semicolon or a `#` also parts words, and the brackets and quotation marks
  are all of Unicode's, with `<`, `>` and the backtick. The number after `max` may end in `mm`, `cm`, `in`,
  `pt` or `px`. One after a `#` doesn't count, so `max #2` is a name.
- A direction's N is written in digits alone.
- A line without proportions is refused as a direction if a direction's words are followed by just one
  more, or by a number, as in `together forever`, `new page 2` and `together 3 photos`. Otherwise, as in
  `together at last`, it's refused as a photo.
- A photo's line that can't be read ranks with a bad N and too few photos, and the earliest is reported.
  It counts as a photo, so that a slip in it isn't blamed on the group above.

### Laying out and ranking
- The space across the fold is exactly a gap only when the photos fill the width of both pages. Any more
  is leftover margin.
- The smallest picture is that of the whole layout, by area, and a favorite that ties for smallest counts as
  the smallest. In choosing which layouts to print, so does one that's larger by under a billionth. The
  printed ones are ranked by their exact areas, so a larger `--top` can bring such a layout first.
- An ordinary photo is shrunk if that spares a favorite, even one that's at its limit.
- The score is the square root of the product of two geometric means: of each photo's area over its
  ideal area, and of the part of each page that its block of photos fills. A favorite's ideal area,
  and its weight in the mean, is 2.5 times another photo's. A page counts as 0.7 times as full if
  its smallest picture is a favorite, unless it has only favorites.
- A page scores below a grid if putting that grid in its place would raise the layout's score, by more
  than a billionth. A grid's rows all have the same number of photos.
