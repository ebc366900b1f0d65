# Album pages without cropping

This command lays out a photo album without cropping any picture. You give it the photos' proportions in
story order, mark your favorites, and set the sizes of the page and the gap. It sizes the photos in nested
rows and columns, so that they fill the pages with even gaps and keep their shapes. It prints the best layouts
that it finds as exact rectangles, with a drawing of each page.

That no photo is lost, cropped, enlarged past its limit or laid across the fold is proved of those rectangles.
Reading the list, choosing the best layouts and printing them are only tested.
[What's proved, and what's tested](#whats-proved-and-whats-tested) has the details.

## Running it

List the photos in story order, one to a line, as examples/ceremony.txt does:

    # name      proportions  marks
    arrival     3:2
    bouquet     2:3
    aisle       3:2
    vows        3:2          favorite
    rings       1:1          max=110
    first kiss  2:3          favorite
    confetti    4:5
    guests      3:2

Only the proportions are needed, and pixels such as `6000x4000` will do. The marks go after them:
`favorite` (or `*`), and `max=`, the most that the photo's longer side may measure. Give every length
in one unit, with up to six decimal places.

Then build the command and run it, from the top of this project:

    stet build
    tmp/main examples/ceremony.txt --page 300x300 --gap 5 --top 1

That prints:

    === Layout 1: score 79.4 ===

    ╔══════════════════════════════════════╤══════════════════════════════════════╗
    ║┌─────────────┐┌─────┐┌──────────────┐┊  ┌─────────────┐┌─────────────────┐  ║
    ║│             ││     ││              │┊  │             ││                 │  ║
    ║│      1      ││  2  ││      3       │┊  │             ││                 │  ║
    ║│             ││     ││              │┊  │      5      ││                 │  ║
    ║│             ││     ││              │┊  │             ││                 │  ║
    ║└─────────────┘└─────┘└──────────────┘┊  │             ││        7        │  ║
    ║┌────────────────────────────────────┐┊  │             ││                 │  ║
    ║│                                    │┊  └─────────────┘│                 │  ║
    ║│                                    │┊  ┌─────────────┐│                 │  ║
    ║│                                    │┊  │             ││                 │  ║
    ║│                                    │┊  │             ││                 │  ║
    ║│                                    │┊  │             │└─────────────────┘  ║
    ║│                 4*                 │┊  │             │┌─────────────────┐  ║
    ║│                                    │┊  │     6*      ││                 │  ║
    ║│                                    │┊  │             ││                 │  ║
    ║│                                    │┊  │             ││        8        │  ║
    ║│                                    │┊  │             ││                 │  ║
    ║│                                    │┊  │             ││                 │  ║
    ║└────────────────────────────────────┘┊  └─────────────┘└─────────────────┘  ║
    ╚══════════════════════════════════════╧══════════════════════════════════════╝

    Page 1, left of the fold
    photo      x          y          width      height
    1 arrival  0          9 17/132   117 27/44  78 9/22
    2 bouquet  122 27/44  9 17/132   52 3/11    78 9/22
    3 aisle    179 39/44  9 17/132   117 27/44  78 9/22
    4* vows    0          92 71/132  297 1/2    198 1/3
    Leftover margin: left 0, right 2 1/2, top 9 17/132, bottom 9 17/132

    Page 2, right of the fold
    photo          x         y         width      height
    5 rings        22 1/92   10        110        110
    6* first kiss  22 1/92   125       110        165
    7 confetti     137 1/92  10        143 11/23  179 8/23
    8 guests       137 1/92  194 8/23  143 11/23  95 15/23
    Leftover margin: left 22 1/92, right 19 47/92, top 10, bottom 10

A *layout* covers the whole album, which here is one *spread*: two pages that face each other across the fold.
Pages 1 and 2 face each other, then 3 and 4, and so on, and no page is left blank. The photos of a page and the
gaps between them fill one rectangle, which is called the page's *block*. The leftover margin lies around it.

The numbers are exact, and x and y are measured from the top left corner of the photo's own page. A
score of 100 would mean full pages, with ordinary photos of one size and favorites 2.5 times that. A layout
whose smallest picture is a favorite gets a warning in its heading, and comes after those that *spare* the
favorites from that, whatever it scores.

| Option | Meaning | Default |
|-|-|-|
| `FILE` | the list of photos | standard input |
| `--page WIDTHxHEIGHT` | the size of one page, which is half a spread | required |
| `--gap LENGTH` | the space between photos | required |
| `--margin LENGTH` | the least space at a page's edges | 0 |
| `--pages N` | how many pages to fill; 1 is a single page with no fold | two for every ten photos, or as the [directions](#an-album-in-scenes) need |
| `--top N` | the most layouts to print | 3 |
| `--level LENGTH` | line up facing blocks of photos whose heights differ by this or less | 0 |
| `--decimals N` | round the printed numbers to this many places | exact fractions |

## An album in scenes

A *direction* is a line of the list that says where a page begins, or which photos belong on one page.

| Direction | Meaning |
|-|-|
| `new page` | The next photo is the first on its page. |
| `new spread` | The next photo is the first on an odd page. |
| `together N` | The next N photos are on one page, with or without others. |
| `own page N` | The next N photos have one page to themselves. Without N, it's one photo. |

A direction may be in capitals or not, and may end in a comment. The photos of a `together` or an `own page` are
a *group*. Several directions may come before a photo, groups may overlap, and all of them apply. A line with
proportions is never a direction.

This is examples/scenes.txt:

    # Getting ready
    dress       2:3
    together 3  # the details
    shoes       1:1
    rings       1:1
    bouquet     4:5
    mirror      3:2
    veil        2:3
    father      3:2

    new spread  # the ceremony
    arrival     3:2
    aisle       2:3
    vows        3:2  favorite
    own page
    first kiss  1:1  favorite

    new page    # the party
    confetti    3:2
    toast       4:5
    cake        2:3
    speech      3:2
    first dance 3:2  favorite
    guests      16:9
    sparklers   3:2

`tmp/main examples/scenes.txt --page 300x300 --gap 5 --top 1` gives it three spreads. In the second, the
ceremony starts on the left, and the kiss has the right to itself:

    ╔══════════════════════════════════════╤══════════════════════════════════════╗
    ║  ┌─────────────────────┐┌─────────┐  ┊┌────────────────────────────────────┐║
    ║  │                     ││         │  ┊│                                    │║
    ║  │                     ││         │  ┊│                                    │║
    ║  │          8          ││    9    │  ┊│                                    │║
    ║  │                     ││         │  ┊│                                    │║
    ║  │                     ││         │  ┊│                                    │║
    ║  │                     ││         │  ┊│                                    │║
    ║  └─────────────────────┘└─────────┘  ┊│                                    │║
    ║  ┌────────────────────────────────┐  ┊│                                    │║
    ║  │                                │  ┊│                11*                 │║
    ║  │                                │  ┊│                                    │║
    ║  │                                │  ┊│                                    │║
    ║  │                                │  ┊│                                    │║
    ║  │              10*               │  ┊│                                    │║
    ║  │                                │  ┊│                                    │║
    ║  │                                │  ┊│                                    │║
    ║  │                                │  ┊│                                    │║
    ║  │                                │  ┊│                                    │║
    ║  └────────────────────────────────┘  ┊└────────────────────────────────────┘║
    ╚══════════════════════════════════════╧══════════════════════════════════════╝

Every layout obeys every direction, even where disobeying would spare a favorite.

## Leveling facing pages

In the first example, the block of photos on the left is under 2 mm taller than the one on the right, and
the step at the fold looks like a mistake. With `--level 15`, both run from 10 to 290, and page 1 is:

    Page 1, left of the fold
    photo      x           y         width      height
    1 arrival  115/124     10        116 53/62  77 28/31
    2 bouquet  122 97/124  10        51 29/31   77 28/31
    3 aisle    179 89/124  10        116 53/62  77 28/31
    4* vows    115/124     92 28/31  295 20/31  197 3/31
    Leftover margin: left 115/124, right 3 53/124, top 10, bottom 10

Where the heights of a spread's two blocks differ by LENGTH or less, the taller is made exactly as tall as
the shorter. It keeps its rows, columns and gaps, gets narrower to suit, and is centered. The shorter one
stays as it is. The exact heights are compared, and `--decimals` rounds afterwards.

A spread with a larger difference is left alone, and so is a page that faces no other. So is a spread whose
taller block can't be that short, because its gaps would leave one of its photos no room. Short of that
there's no least size, so a very large LENGTH can shrink photos to specks.

The same layouts are printed as without `--level`, each with the score that it had. But leveling can change
whether a favorite is the smallest picture. The heading's warning goes by the leveled sizes, and layouts
with it still come last, so the order can change. No other layout is brought in, even if it alone would now
spare the favorites.

## Rounding the numbers

`--decimals` prints the same layouts in the same order. It rounds each of a photo's four edges to the
nearest, a half upward, but never past the page's edge. The width and height are the distances between
those edges, so they may be up to one unit of the last place off. One that would pass the photo's limit is
cut, keeping x and y: a photo at `max=100.6` prints as 100 with `--decimals 0`.

So edges that line up still do, also across the fold, and a gap that those places can express stays exact,
unless a limit or the page's edge overrides that. The gap across the fold is only sure to stay exact if the
places can express the page's width too, since each edge is measured from its own page's corner.

Proportions and other gaps are only close, and neighbors can touch if the gap is under one unit of the last
place. Each leftover margin is rounded by itself, so it can be a unit off what the printed photos leave.

## The fine print

### Exit codes

The command exits with 1 if it finds no layout, 2 for a mistake in the list or the options, 3 if its output
was lost, and 141 if a pipe was closed.

### Slips in the list

These slips would lose a photo, a mark or a direction, so they're refused with exit code 2. The message names
the line and says what to write. In checking a name, brackets, quotation marks and `.:!?` at either end of a
word are disregarded, and so are capitals, except as the table says.

| What's refused | Examples |
|-|-|
| `#` and a digit at the start of a line, if a later word is proportions | `#1 arrival 3:2` |
| proportions in a name, but for a time of day at its start | `kiss (3:2) rings 1:1` |
| `*` in a name, or the word `favorite` or `favourite` | `kiss (favorite) 3:2` |
| `max=` in a name, or the word `max` followed by `=`, or in small letters by a number | `kiss max = 100 3:2`, `kiss max:100 3:2` |
| a name that starts with `new page`, `new spread`, `own page`, or `together` and a whole number | `new spread 14:30`, `(own page) kiss 3:2` |

The checks stop there. The following get no message, so look over the names in the printed tables:

- Every other line that starts with `#` is a comment, even `#rings 3:2`, `# 1 arrival 3:2`, `#3:2` and
  `#1 arrival (3:2)`.
- `Max 2`, `favorite-aunt` and `(16:30) toast` are names. So are `kiss Max 100`, `kiss max100`,
  `kiss maximum 100`, `kiss fav` and `kiss(favorite)`, which give no limit and mark no favorite.
- `together 3:2` and `together at last 3:2` are photos. So are `kiss own page 3:2` and `newpage kiss 3:2`,
  which give no direction.
- `Ceremony 14:30` is a photo too, since a time can't be told from proportions such as `16:10`. Likewise,
  `(16:10) rings 1:1` is just one photo. Write a heading as a comment.

### Page counts, and directions that can't be obeyed

A *sharing* is a way to divide the photos among the pages in story order, such as three on page 1 and five on
page 2. A page count is allowed if some sharing over that many pages obeys every direction, whatever the
photos' sizes.

Without `--pages`, the story is cut wherever a direction demands a break. Each piece counts for a page for
every five photos or part of five, but no more than its groups let it fill, and the total is rounded up to even
at each `new spread` and at the end. If that count isn't allowed, the nearest that is gets used, and the larger
on a tie. The pages are then divided among the scenes so as to score well.

Directions are refused, with exit code 2, for the first of these that occurs, at its earliest line:

1. N isn't a whole number from 1, or too few photos follow.
2. Another direction demands a break inside a group.
3. The photos before a `new spread` can't fill an even number of pages.
4. They can't be obeyed on the `--pages` given. For examples/scenes.txt, `--pages 4` gets `try --pages 5`.

### What the search tries

Without directions, page breaks stay within three photos of an even share, even where going further would
spare a favorite. With directions, they stay near the sharing that looks best from the favorites, shapes and
limits, however many photos that puts on a page. So even a `new page` at the top, which asks for nothing new,
can change the album.

A page of up to six photos is tried in every nesting of rows and columns. With more, the search keeps those
that score well and those with the smallest ordinary photos. A list of up to six photos with directions is also
tried in every sharing that obeys, and so gets the best layout there is. On a longer list the search may miss
the best layout, one that spares the favorites, or the only one that fits.

In a list without favorites, a contact sheet gets its plain grid, or something at least as good: no page of
the first layout whose photos have one shape and no limits scores below a grid of equal rows of them.

Photos can be so tiny beside the gaps that the search can't see them. If it finds nothing, its *last resort* is
to give each page a single row, or else each a single column, with the photos shared evenly or as the
directions allow. That layout has a score of 0, and its pages aren't compared with grids.

### Time and memory

An album of 100 photos takes under a second, and one of 1,000 a few seconds. A thousand photos on one page can
take minutes. `--top` has no limit, and with favorites a large one is costly too: 100 layouts of 100 photos take
some 20 to 30 seconds and 400 MB, and thousands can use up the memory.

Most albums take about as long with directions as without, or a few times as long with a large `--top`. But
directions can crowd a page, and may then cost far more. For example, with `--page 300x300 --gap 0 --top 1`,
250 pairs of `3:2 max=10` and `2:3 max=10` followed by 250 pairs of `3:2` and `2:3` take about a second. With
`new page` at the top they take some twenty times as long, and one page gets 500 photos.

## What's proved, and what's tested

The proofs start from the list and the options as they were read, and end at the rectangles, before
they're printed or drawn. They're about runs that finish without crashing.

Of every layout, before any rounding, it's proved that:

- Every photo appears once, in story order: on a page, each is left of or above all the later ones.
- Every photo keeps its exact proportions, and neither of its sides is longer than its limit.
- A page's photos form nested rows and columns whose edges line up, with exactly one gap at every
  cut. No two overlap.
- Every photo is inside its page's margins, and at least half a gap from the fold, which is at
  the right edge of an odd page and the left edge of an even one.
- A page's photos are centered in the room that those margins and that half gap leave. Unless they were
  leveled, they're as large as their rows and columns can be: they fill that room's width or its height, or
  else one of them is at its limit.
- A layout whose smallest picture is a favorite is listed after every one whose smallest isn't.

Of leveling, it's proved that:

- It adds no layout, drops none and changes no score. Without `--level`, the layouts are just as the search
  found them, in the same order.
- Every page keeps its photos, its rows and columns and its center. No photo gets wider or taller, and no
  block loses more than LENGTH of its height.
- A block that's taller than the one it faces, by LENGTH or less, ends up exactly as tall, if its rows and
  columns can have that height at all. No other page changes.

Of rounding a photo's rectangle for `--decimals`, it's proved that:

- The photo stays on its page and within its limit. Each edge goes to the nearest, a half upward, and only
  falls short of that where one more unit of the last place would pass the page's edge or the limit.
- Two edges that go to the nearest keep their distance, if those places can express it. So those that were
  level still are, on one page or on two, and such a gap within a page stays exact. The gap across the fold
  is only tested.

Of the directions, it's proved that:

- No layout breaks one, leveled or not. That's because every layout is checked on every run, by a check
  that's proved right. One that failed it would crash the command, and that none does is only tested.
- Refusals 2 and 3 above only happen if no way of sharing the photos over pages obeys the directions, and
  refusal 4 only if none with that many pages does.

Of the search, it's proved that:

- It finds a layout whenever each page's photos could go in a single row or column, which is when the gaps
  between them add up to less than the room on a page. Without directions that's for an even share of the
  photos, and with them for any sharing that obeys. What it finds is never withheld.
- One of its steps spares the favorites if it can. The search proposes several versions of each page, and
  then picks among them. If any pick keeps the favorites from being the smallest, its first pick does,
  whatever `--top` is. That goes by approximate areas, before any leveling, so it isn't proved of the first
  layout that's printed.

These are only tested:

- **Reading** the list and the options, and so refusal 1 and the checks for slips.
- **That a good list gets an answer:** it isn't refused for some other reason before the search starts, and
  the command doesn't crash.
- **Which pages are proposed,** as [What the search tries](#what-the-search-tries) describes.
- **That a page of like photos scores no less than a grid.** test/grids.py works out every grid's score for
  pages of up to 100 photos. It doesn't cover the last resort.
- **The scores, and that the printed layouts are the best** that the proposed pages can make, as many as
  `--top` asks for. They're compared with brute force for up to five photos, for up to nine if no page can get
  more than four, and for up to six with directions. Picking is also compared with it on albums of up to
  seven made-up pages.
- **Which refusal and line are reported, and the page counts.** Refusals 2 and 3, the allowed counts and
  the nearest one are compared with brute force for up to nine photos. The count without `--pages` is
  tested on examples.
- **Printing.** test/printed_rules.py checks the rules for every layout, and the directions, again on the
  printed fractions, and that `--decimals` only rounds their edges and keeps their distances.
  test/leveling.py levels the printed pages itself, and compares them with what `--level` prints.
- **Drawing.** Each edge of a box is within one character of where the photo's is.

## The code

The modules are in src/. `photos` reads the list, and `slips` says which slips in it are refused, and in what
order. `directions` says what each direction means, and `breaks` works out where they let pages break and how
many pages they allow.

`search` runs the next steps. `sharing` proposes the photos that each page might get, `nesting` and `grids`
propose rows and columns for them, and `drafts` joins those into albums, all judging by the floating-point
`sketches` and the favorites' `safety`. `solver` and `geometry` then solve the chosen ones exactly, and
`layouts` ranks them. Last, `leveling` lines up their facing pages, and `report` and `drawing` print them.

A module's tests are beside it, and those of the whole command are in src/command/, by subject. The scripts in
test/ check the built program, with the help of test/support/. To run all the proofs and tests:

    stet prove --thorough
    stet test --thorough --scripts
