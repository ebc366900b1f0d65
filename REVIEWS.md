# Reviews

The owner has decided points 1 to 12. Points 1, 2, 3, 6, 9 and 11 were mended as far as README.md says, and the
others keep their behavior.

## 2027-01-08, at abc45da: no bug found

### What was tried
- 8,000 lists of up to six photos, with ties, limits and directions, against a separate brute force in exact
  fractions. The exit codes, scores, warnings and order all agreed.
- 2,000 leveled spreads. The heights and gaps were right, and the drawings showed no step where the blocks
  were level.
- 874 albums in scenes, of 7 to 30 photos. Neither more directions nor a larger `--top` found a better first
  layout.
- 5,000 odd lists, with lengths from 0.000001 to 9,000,000,000,000. None crashed, or took over 2 seconds.
- Long and crowded albums: 5,000 photos took 5 seconds, and `together 300` among 1,000 took 18.
- Names that resemble marks, directions and comments; control characters; options at their limits; and a list
  that's doubled, cut short, linked, in UTF-16 or the program's own output.

### For the owner to decide
Each of these follows README.md or NOTES.md, but could hurt a user. In the examples, `/` separates the lines of
the list, and the options are `--page 300x300 --gap 5 --top 1` unless others are given.

1. **A photo whose name starts with `#` is left out, without a message.**
   `#1 arrival 3:2 / #2 vows 3:2 * / kiss 2:3` gives an album of the kiss alone, though `table #5 3:2` is a photo.
   Should a line like `#1 arrival 3:2` be a comment?
2. **A time at the end of a line becomes a photo.** `Ceremony 14:30`, `new spread 14:30` and
   `new spread #ceremony 14:30` each add a photo with proportions 14:30. The last two start no spread, and there's
   no message. Should they be refused?
3. **Some marks and directions are taken as part of a name, without a message.** `kiss (favorite) 3:2`,
   `favorite: kiss 3:2` and `kiss favourite 3:2` are ordinary photos, and `own page kiss 3:2` gives no direction.
   NOTES.md refuses a name with "the word `favorite`" in it. Should that cover the first two?
4. **Leveling can make a favorite the smallest picture.**
   `4:5 / 4:5 * / 3:2 / 3:2 / 4:5 * / 4:5 / 3:2 * / 4:5 *` scores 80.8, and gains the warning with `--level 15`.
   With `--top 3` as well, a layout of 76.9 that spares the favorites comes first. It's rare: 1 of 15,000 random
   spreads at that level. This is the first open question in NOTES.md.
5. **Without directions, the search can miss the layout that spares the favorites.** Eight lines of `1:1 *` and
   then `1:1 max=30` get the warning, with a score of 57.2. Putting `new page` at the top asks for nothing new, yet
   gets a layout without the warning, with a score of 18.5. Should the two agree?
6. **`--decimals` can put a step back into a leveled spread.** With `16:9 / 16:9 / 16:9 / 1:1` and
   `--page 350x250 --gap 5 --margin 10 --top 1 --level 15 --decimals 0`, photo 1 ends at 38 + 174 = 212, and photo 3,
   across the fold, at 128 + 85 = 213. Rounding to whole numbers left a step in 299 of the 2,000 spreads. Should
   edges that line up still do so after rounding?
7. **A very large `--level` can shrink photos to specks, while the score stays the same.** With
   `own page / 3:2 max=7.8 / 3:2 / 3:2` and `--level 300`, the two photos on page 2 are 3/20 by 1/10. With `max=7.5`
   the spread is left alone, without a message, and they're 221 1/4 by 147 1/2. That's the second open question in
   NOTES.md. Should there be a least size?
8. **`--top` has no limit, and costs much memory.** `--top 1000` took 800 MB for 20 photos with favorites.

## 2027-01-08, at a8a5d06: no bug found

This review looked where the one above didn't: at crowded pages, longer lists with directions, and lost output.

### What was tried
- 4,000 lists of 10 to 70 photos with directions, against a separate model. Every refusal's line, suggested count
  and default page count agreed. In the 1,759 that were laid out, the scores and warnings matched the printed
  rectangles, no layout was printed twice, and each label was drawn in its place or listed as too small.
- 378 pages of 8 to 100 like photos against plain grids, and 800 pages of 8 to 60 photos against plain rows and
  columns. One of each scored over 3 points less than the plain layout.
- 200 albums of 4 to 10 scenes. Adding directions never gained more than 1.3 points, or removed a warning.
- 300 pages in other units and turned on their side, which kept their scores. Of 400 lists with very wide gaps, 111
  got no layout, and none of those got one in reverse order or with a direction.
- Albums of 1,000 photos on 60 to 800 pages, with pixel sizes, ties, limits and many favorites. The slowest took
  17 seconds.
- A full disk, a file size limit, closed input and output, slow pipes and a single processor. A lost layout always
  exited with 3, though `--help` to a full disk exits with 101.

### For the owner to decide
These go on from the eight above, and are written the same way.

9. **A large contact sheet can miss the plain grid.** 49 lines of `1:1` with
   `--page 300x300 --gap 12 --pages 1 --top 1` get squares from 20.6 to 59.8 wide, and a score of 72.0. Seven rows of
   seven would all be 32 4/7 wide, and score 76.0. With `--gap 10` that grid is found, but 121 squares then run from
   4.7 to 29.0. README.md says that the best layout may be missed. Should a plain grid always be tried?
10. **Any direction lets photos with small limits pile up on a page.** 60 lines of `1:1 max=40` and then 40 of `3:2`
    get at most 6 photos on a page. With `new page` at the top, which asks for nothing new, one page gets 42, and the
    score rises from 25.4 to 47.4. It can cost more than README.md's "a few times as long", too. With `--gap 0`, 250
    of `3:2 max=10 / 2:3 max=10` and then 250 of `3:2 / 2:3` take 0.6 seconds. With `new page` they take 14, and one
    page gets 500 photos. Should there be a limit on how many photos a page gets unasked?
11. **A misspelled limit before the proportions is ignored, without a message.** `kiss max = 100 3:2` and
    `kiss max 100 3:2` print the photo 300 wide, though `kiss 3:2 max 100` is refused. Likewise `kiss (3:2) rings 1:1`
    is one square photo, though NOTES.md refuses a name that has proportions in it. This goes with point 3.
12. **Point 4 is far less rare if the limits are small.** `3:2 max=40 / 4:5 * max=40 / 4:5 * max=40` gains the warning
    with `--level 15`, and both favorites lose over half of their area. The warning was also gained by 32 of 200
    albums of 40 photos on 20 pages, all with `max=40`, but by none with `max=60`.
