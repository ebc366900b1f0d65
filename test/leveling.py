#!/usr/bin/env python3
"""Levels what $PROGRAM prints without --level by hand, and compares that with what it prints with it."""
import random
import sys
from collections import Counter
from fractions import Fraction

sys.dont_write_bytecode = True
from support.program import Layout, album_of, run
from support.rects import bounds_of, first_cut, size_of
from support.rounding import check_rounding
from support.stories import make_scenes, make_story

PAGE_SIZES = [(300, 300), (350, 250), (210, 297)]

# Counts what the generated albums ran into.
seen = Counter()


def equation(rects, gap):
    """Returns the slope and the offset that give a block's width from its height."""
    if len(rects) == 1:
        width, height = size_of(rects[0])
        return width / height, 0
    is_row, *parts = first_cut(rects, gap)
    (a, a_offset), (b, b_offset) = (equation(part, gap) for part in parts)
    if is_row:
        return a + b, a_offset + b_offset + gap
    slope = 1 / (1 / a + 1 / b)
    return slope, slope * (a_offset / a + b_offset / b - gap)


def refit(rects, whole, gap):
    """Lays the same rows and columns out in another rectangle."""
    if len(rects) == 1:
        return [whole]
    is_row, first, second = first_cut(rects, gap)
    (slope, offset), (width, height) = equation(first, gap), size_of(whole)
    if is_row:
        edge = whole.left + slope * height + offset
        a, b = whole._replace(right=edge), whole._replace(left=edge + gap)
    else:
        edge = whole.top + (width - offset) / slope
        a, b = whole._replace(bottom=edge), whole._replace(top=edge + gap)
    return refit(first, a, gap) + refit(second, b, gap)


def level_page(page, facing, gap, step):
    own, other = bounds_of(page.rects), bounds_of(facing.rects)
    excess = size_of(own)[1] - size_of(other)[1]
    if not 0 < excess <= step:
        seen["too tall"] += excess > step
        return page

    inset = equation(page.rects, gap)[0] * excess / 2
    rects = refit(page.rects, other._replace(left=own.left + inset, right=own.right - inset), gap)
    if any(min(size_of(rect)) <= 0 for rect in rects):
        seen["no room"] += 1
        return page

    seen["leveled"] += 1
    gains = [inset, inset, excess / 2, excess / 2]
    return page._replace(rects=rects, margins=[old + gain for old, gain in zip(page.margins, gains)])


def level_layout(layout, gap, step):
    pages = list(layout.pages)
    for index in range(0, len(pages) - 1, 2):
        left, right = pages[index : index + 2]
        pages[index : index + 2] = level_page(left, right, gap, step), level_page(right, left, gap, step)

    labels = [label for page in pages for label in page.labels]
    areas = [w * h for page in pages for w, h in map(size_of, page.rects)]
    smallest = min(areas)
    has_warning = any("*" in label and area == smallest for label, area in zip(labels, areas))
    return Layout(layout.score, has_warning, pages)


def check(story, album, top, level, places=None):
    chosen = run(story, album, top=top).layouts
    expected = [level_layout(layout, album.gap, Fraction(level)) for layout in chosen]
    output = run(story, album, top=top, level=level)
    printed, case = output.layouts, (album, top, level, story)
    assert sorted(printed) == sorted(expected), case
    if places is not None:
        check_rounding(output, run(story, album, top=top, level=level, decimals=places), places, story, album)

    keys = [(layout.has_warning, -layout.score) for layout in printed]
    assert keys == sorted(keys), case
    if all(old.has_warning == new.has_warning for old, new in zip(chosen, expected)):
        assert printed == expected, case
    seen["reordered"] += printed != expected


if __name__ == "__main__":
    rng = random.Random(2027)
    for _ in range(120):
        story = make_story(rng, rng.randint(1, 14))
        page_count = rng.randint(1, min(len(story), 7))
        page, gap = rng.choice(PAGE_SIZES), rng.choice(["0", "3.175", "5", "40"])
        album = album_of(page_count, *page, gap, rng.choice(["0", "12.7"]))
        check(story, album, top=8, level=rng.choice(["0", "15.5", "60", "999"]))

    for _ in range(20):
        story, page_count = make_scenes(rng, rng.randint(1, 40), [1, 1, 2, 3, 5, 8, 13])
        check(story, album_of(page_count, 300, 250, "15", "5"), top=3, level="200")

    # A small photo faces a full page, whose gaps may not fit in its height.
    for _ in range(20):
        story = make_story(rng, rng.randint(3, 7))
        story[0] = story[0]._replace(limit=rng.choice(["10", "20", "30"]), directions=[("own page", None)])
        check(story, album_of(2, 300, 300, "10", "0"), top=8, level="999")

    # A very long album, and a crowded spread.
    check(make_story(rng, 1000), album_of(200, 300, 300, "4", "0"), top=3, level="15")
    check(make_story(rng, 80), album_of(2, 400, 600, "2", "0"), top=1, level="999")
    assert all(seen[case] for case in ["leveled", "too tall", "no room", "reordered"]), seen

    # Rounding puts no step back into a leveled spread.
    for _ in range(60):
        story, page = make_story(rng, rng.randint(2, 10)), rng.choice(PAGE_SIZES)
        album = album_of(2, *page, rng.choice(["4.5", "5"]), rng.choice(["0", "10"]))
        check(story, album, top=2, level="60", places=rng.randint(0, 1))
