# Reviews

## 2027-01-08, at abc45da: no bug found

### What was tried
- 8,000 lists of up to six photos, with ties, limits and directions, against a separate brute force in exact
  fractions. The exit codes, scores, warnings and order all agreed.
- 2,000 leveled spreads. The heights and gaps were right, and the drawings showed no step where the blocks
  were level.
- 874 albums in scenes, of 7 to 30 photos. Neither more directions nor a larger `--top` found a better first
  layout.
- 5,000 odd lists, with lengths from 0.000001 to 9,000,000,000,000. None crashed, or took over 2 seconds.
- Long and crowded albums: 5,000 photos took 5 seconds, and `together 300` among 1,000 took 18.
- Names that resemble marks, directions and comments; control characters; options at their limits; and a list
  that's doubled, cut short, linked, in UTF-16 or the program's own output.

### For the owner to decide
Each of these follows README.md or NOTES.md, but could hurt a user. In the examples, `/` separates the lines of
the list, and the options are `--page 300x300 --gap 5 --top 1` unless others are given.

1. **A photo whose name starts with `#` is left out, without a message.**
   `#1 arrival 3:2 / #2 vows 3:2 * / kiss 2:3` gives an album of the kiss alone, though `table #5 3:2` is a photo.
   Should a line like `#1 arrival 3:2` be a comment?
2. **A time at the end of a line becomes a photo.** `Ceremony 14:30`, `new spread 14:30` and
   `new spread #ceremony 14:30` each add a photo with proportions 14:30. The last two start no spread, and there's
   no message. Should they be refused?
3. **Some marks and directions are taken as part of a name, without a message.** `kiss (favorite) 3:2`,
   `favorite: kiss 3:2` and `kiss favourite 3:2` are ordinary photos, and `own page kiss 3:2` gives no direction.
   NOTES.md refuses a name with "the word `favorite`" in it. Should that cover the first two?
4. **Leveling can make a favorite the smallest picture.**
   `4:5 / 4:5 * / 3:2 / 3:2 / 4:5 * / 4:5 / 3:2 * / 4:5 *` scores 80.8, and gains the warning with `--level 15`.
   With `--top 3` as well, a layout of 76.9 that spares the favorites comes first. It's rare: 1 of 15,000 random
   spreads at that level. This is the first open question in NOTES.md.
5. **Without directions, the search can miss the layout that spares the favorites.** Eight lines of `1:1 *` and
   then `1:1 max=30` get the warning, with a score of 57.2. Putting `new page` at the top asks for nothing new, yet
   gets a layout without the warning, with a score of 18.5. Should the two agree?
6. **`--decimals` can put a step back into a leveled spread.** With `16:9 / 16:9 / 16:9 / 1:1` and
   `--page 350x250 --gap 5 --margin 10 --top 1 --level 15 --decimals 0`, photo 1 ends at 38 + 174 = 212, and photo 3,
   across the fold, at 128 + 85 = 213. Rounding to whole numbers left a step in 299 of the 2,000 spreads. Should
   edges that line up still do so after rounding?
7. **A very large `--level` can shrink photos to specks, while the score stays the same.** With
   `own page / 3:2 max=7.8 / 3:2 / 3:2` and `--level 300`, the two photos on page 2 are 3/20 by 1/10. With `max=7.5`
   the spread is left alone, without a message, and they're 221 1/4 by 147 1/2. That's the second open question in
   NOTES.md. Should there be a least size?
8. **`--top` has no limit, and costs much memory.** `--top 1000` took 800 MB for 20 photos with favorites.
