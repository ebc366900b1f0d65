#!/usr/bin/env python3
"""Checks that no grid of equal rows would improve a page of like photos in $PROGRAM's first layout."""
import math
import random
import sys

sys.dont_write_bytecode = True
from support.program import album_of, run
from support.rects import bounds_of, size_of
from support.stories import SHAPES, Photo, make_story

# Each of these is one shape, however it's written.
SPELLINGS = [[shape] for shape in SHAPES] + [["3:2", "6000:4000", "0.3:0.2"], ["1:1", "7:7"]]


def make_sheet(rng, fewest, most):
    """Returns like photos, and a width, a height and a gap with which a grid of them nearly fills a page."""
    spellings, gap = rng.choice(SPELLINGS), rng.randint(0, 20)
    rows, across = rng.randint(fewest, most), rng.randint(fewest, most)
    wide, tall = map(float, spellings[0].split(":"))
    width = round(across * (30 * wide / tall + gap)) - gap + rng.choice([0, 0, 5, 40])
    photos = [Photo("like", rng.choice(spellings), False, None) for _ in range(rows * across)]
    return photos, (width, rows * (30 + gap) - gap, gap)


def log_score(areas, block_area, photo_count, page_count):
    """Returns what a page adds to the logarithm of the score in NOTES.md, but for a constant."""
    return (sum(map(math.log, areas)) / photo_count + math.log(block_area) / page_count) / 2


def grids(count, slope, width, height, gap):
    """Yields the areas of the photos and of the block, for each grid that fits."""
    for rows in range(1, count + 1):
        across = count // rows
        tall = min((height - (rows - 1) * gap) / rows, (width - (across - 1) * gap) / across / slope)
        if rows * across == count and tall > 0:
            block_area = (across * (tall * slope + gap) - gap) * (rows * (tall + gap) - gap)
            yield [tall * tall * slope] * count, block_area


def check(story, page_count, width, height, gap, top):
    """The width and the height are inside margins of 10, which is never less than half a gap here."""
    album = album_of(page_count, width + 20, height + 20, gap, margin=10)
    first = run(story, album, top=top).layouts[0]
    pages = [page for page in first.pages if all(label.endswith("like") for label in page.labels)]
    assert pages
    for page in pages:
        sizes = [size_of(rect) for rect in page.rects]
        block_area = math.prod(size_of(bounds_of(page.rects)))
        score = log_score(map(math.prod, sizes), block_area, len(story), page_count)
        slope = sizes[0][0] / sizes[0][1]
        for grid in grids(len(sizes), slope, width, height, gap):
            assert log_score(*grid, len(story), page_count) < score + 1e-9, (album, top, len(sizes), slope)


if __name__ == "__main__":
    rng = random.Random(2027)
    for _ in range(30):
        sheet, sizes = make_sheet(rng, 1, 10)
        check(sheet, 1, *sizes, top=rng.choice([1, 3]))

    # A sheet that runs over both pages of a spread.
    for _ in range(6):
        sheet, sizes = make_sheet(rng, 5, 7)
        check(sheet * 2, 2, *sizes, top=1)

    # A sheet among photos with other shapes and limits.
    for _ in range(15):
        sheet, sizes = make_sheet(rng, 3, 9)
        sheet[0] = sheet[0]._replace(directions=[("own page", len(sheet))])
        others = [photo._replace(is_favorite=False) for photo in make_story(rng, 8)]
        check(others[:4] + sheet + others[4:], rng.randint(3, 5), *sizes, top=3)
