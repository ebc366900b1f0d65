# Album pages without cropping

A command that sizes photos in nested rows and columns, so that they fill album pages with even gaps
and keep their shapes. It prints the best layouts that it finds, with a drawing of each page.

## Running it

List the photos in story order, one to a line, as examples/ceremony.txt does:

    # name      proportions  marks
    arrival     3:2
    bouquet     2:3
    aisle       3:2
    vows        3:2          favorite
    rings       1:1          max=110
    first kiss  2:3          favorite
    confetti    4:5
    guests      3:2

Only the proportions are needed, and pixels such as `6000x4000` will do. The marks go after them:
`favorite` (or `*`), and `max=`, the most that the photo's longer side may measure. Give every length
in one unit, with up to six decimal places.

    stet build
    tmp/main examples/ceremony.txt --page 300x300 --gap 5 --top 1

That prints:

    === Layout 1: score 79.4 ===

    ╔══════════════════════════════════════╤══════════════════════════════════════╗
    ║┌─────────────┐┌─────┐┌──────────────┐┊  ┌─────────────┐┌─────────────────┐  ║
    ║│             ││     ││              │┊  │             ││                 │  ║
    ║│      1      ││  2  ││      3       │┊  │             ││                 │  ║
    ║│             ││     ││              │┊  │      5      ││                 │  ║
    ║│             ││     ││              │┊  │             ││                 │  ║
    ║└─────────────┘└─────┘└──────────────┘┊  │             ││        7        │  ║
    ║┌────────────────────────────────────┐┊  │             ││                 │  ║
    ║│                                    │┊  └─────────────┘│                 │  ║
    ║│                                    │┊  ┌─────────────┐│                 │  ║
    ║│                                    │┊  │             ││                 │  ║
    ║│                                    │┊  │             ││                 │  ║
    ║│                                    │┊  │             │└─────────────────┘  ║
    ║│                 4*                 │┊  │             │┌─────────────────┐  ║
    ║│                                    │┊  │     6*      ││                 │  ║
    ║│                                    │┊  │             ││                 │  ║
    ║│                                    │┊  │             ││        8        │  ║
    ║│                                    │┊  │             ││                 │  ║
    ║│                                    │┊  │             ││                 │  ║
    ║└────────────────────────────────────┘┊  └─────────────┘└─────────────────┘  ║
    ╚══════════════════════════════════════╧══════════════════════════════════════╝

    Page 1, left of the fold
    photo      x          y          width      height
    1 arrival  0          9 17/132   117 27/44  78 9/22
    2 bouquet  122 27/44  9 17/132   52 3/11    78 9/22
    3 aisle    179 39/44  9 17/132   117 27/44  78 9/22
    4* vows    0          92 71/132  297 1/2    198 1/3
    Leftover margin: left 0, right 2 1/2, top 9 17/132, bottom 9 17/132

    Page 2, right of the fold
    photo          x         y         width      height
    5 rings        22 1/92   10        110        110
    6* first kiss  22 1/92   125       110        165
    7 confetti     137 1/92  10        143 11/23  179 8/23
    8 guests       137 1/92  194 8/23  143 11/23  95 15/23
    Leftover margin: left 22 1/92, right 19 47/92, top 10, bottom 10

The numbers are exact, and x and y are measured from the top left corner of the photo's own page. A
score of 100 would mean full pages, with ordinary photos of one size and favorites 2.5 times that.

| Option | Meaning | Default |
|-|-|-|
| `FILE` | the list of photos | standard input |
| `--page WIDTHxHEIGHT` | the size of one page, which is half a spread | required |
| `--gap LENGTH` | the space between photos | required |
| `--margin LENGTH` | the least space at a page's edges | 0 |
| `--pages N` | how many pages to fill; 1 is a single page with no fold | two for every ten photos |
| `--top N` | the most layouts to print | 3 |
| `--decimals N` | round the printed numbers to this many places | exact fractions |

`--decimals` prints the same layouts in the same order. It rounds each length to the nearest, but never
past a photo's limit or the edge of its page: a photo at `max=100.6` prints as 100 with `--decimals 0`.
Proportions, gaps and margins are then only close, and where the gap is under two units of the last
place, neighbors can touch or overlap.

It exits with 1 if it finds no layout, 2 for a mistake in the list or the options, 3 if its output was
lost, and 141 if a pipe was closed. An album of 100 photos takes under a second, and one of 1,000 a few
seconds. A thousand photos on one page can take minutes. With favorites, a large `--top` is costly too:
100 layouts of 100 photos take some 20 to 30 seconds and 400 MB, and thousands can use up the memory.

## What's proved, and what's tested

These are proved of the exact rectangles of every layout that's handed over for printing, given the
list as it was read and the page, gap, margin and page count that were asked for:

- Every photo appears once, in story order: on a page, each is left of or above all the later ones.
- Every photo keeps its exact proportions, and neither of its sides is longer than its limit.
- A page's photos form nested rows and columns whose edges line up, with exactly one gap at every
  cut. No two overlap.
- Every photo is on its own page, inside the margins and at least half a gap from the fold, which is at
  the right edge of an odd page and the left edge of an even one.
- A page's photos are centered, and as large as their nesting can be: they reach from margin to margin
  (or to that half gap) one way, or else one of them is at its limit.
- A layout whose smallest picture is a favorite is listed after every one whose smallest isn't.

Two things are proved of the search:

- It returns a layout whenever an even share of the photos could go in a single row or column, which is
  when the gaps between them add up to less than the room on a page. What it returns is handed over for
  printing.
- If any choice among the pages that it proposes keeps the favorites from being the smallest, then the
  first album that it picks does too, however long the album and whatever `--top` is. This goes by its
  own note of each page's smallest picture, which it works out in floating point.

The proofs are about runs that finish. That the command doesn't crash is only tested, and so are these:

- **Which pages are proposed.** Up to six photos are tried in every nesting. With more, the search keeps
  those that score well and those with the smallest ordinary photos. Page breaks stay within three photos
  of an even share. So it may miss the best layout, one that spares the favorites, or the only one that
  fits.
- **The rest of picking albums:** that those notes agree with the exact areas, that each page's proposals
  are passed on unless they're outdone, that a picked album is made of the pages it was judged by and is
  then solved and returned, and that the layouts after the first are the next best. The top layouts and
  their scores are compared with brute force for up to five photos, and for up to nine if no page can get
  more than four. Picking is also compared with it on albums of up to seven made-up pages.
- **Reading** the list and the options.
- **Printing.** test/printed_rules.py checks the first list above again on the printed fractions, and
  that `--decimals` only rounds them, within the limits and the page.
- **Drawing.** Each edge of a box is within one character of where the photo's is.

## The code

`search` shares the photos over the pages, `nesting` proposes rows and columns for each, and `drafts`
joins those into albums, all judging by the floating-point `sketches` and the favorites' `safety`.
`solver` and `geometry` then solve the chosen ones exactly, `layouts` ranks them, and `report` and
`drawing` print them.
