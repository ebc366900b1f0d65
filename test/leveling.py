#!/usr/bin/env python3
"""Levels what $PROGRAM prints without --level by hand, and compares that with what it prints with it."""
import random
import re
import sys
from collections import Counter, namedtuple
from fractions import Fraction

sys.dont_write_bytecode = True
from printed_rules import (
    LENGTH, Album, bounds_of, cells_of, check_rounding, first_cut, make_scenes, make_story, number, rect_of, run,
)

Page = namedtuple("Page", "title labels rects margins")
Layout = namedtuple("Layout", "score has_warning pages")

# Counts what the generated albums ran into.
seen = Counter()


def size_of(rect):
    return rect.right - rect.left, rect.bottom - rect.top


def read_page(text):
    title, _, *rows, margins = text.splitlines()
    rects = [rect_of(row) for row in rows]
    labels = [cells_of(row)[0] for row in rows]
    return Page(title, labels, rects, [number(length) for length in re.findall(LENGTH, margins)])


def read_layouts(output):
    return [
        Layout(
            re.search(r"score ([\d.]+)", text)[1],
            "a favorite is the smallest" in text,
            [read_page(page) for page in re.findall(r"^Page .*?^Leftover[^\n]*", text, re.M | re.S)],
        )
        for text in output.split("=== Layout")[1:]
    ]


def equation(rects, gap):
    """Returns the slope and the offset that give a block's width from its height."""
    if len(rects) == 1:
        width, height = size_of(rects[0])
        return width / height, 0
    is_row, *parts = first_cut(rects, gap)
    (a, a_offset), (b, b_offset) = (equation(part, gap) for part in parts)
    if is_row:
        return a + b, a_offset + b_offset + gap
    slope = 1 / (1 / a + 1 / b)
    return slope, slope * (a_offset / a + b_offset / b - gap)


def refit(rects, whole, gap):
    """Lays the same rows and columns out in another rectangle."""
    if len(rects) == 1:
        return [whole]
    is_row, first, second = first_cut(rects, gap)
    (slope, offset), (width, height) = equation(first, gap), size_of(whole)
    if is_row:
        edge = whole.left + slope * height + offset
        a, b = whole._replace(right=edge), whole._replace(left=edge + gap)
    else:
        edge = whole.top + (width - offset) / slope
        a, b = whole._replace(bottom=edge), whole._replace(top=edge + gap)
    return refit(first, a, gap) + refit(second, b, gap)


def level_page(page, facing, gap, step):
    own, other = bounds_of(page.rects), bounds_of(facing.rects)
    excess = size_of(own)[1] - size_of(other)[1]
    if not 0 < excess <= step:
        seen["too tall"] += excess > step
        return page

    inset = equation(page.rects, gap)[0] * excess / 2
    rects = refit(page.rects, other._replace(left=own.left + inset, right=own.right - inset), gap)
    if any(min(size_of(rect)) <= 0 for rect in rects):
        seen["no room"] += 1
        return page

    seen["leveled"] += 1
    gains = [inset, inset, excess / 2, excess / 2]
    return page._replace(rects=rects, margins=[old + gain for old, gain in zip(page.margins, gains)])


def level_layout(layout, gap, step):
    pages = list(layout.pages)
    for index in range(0, len(pages) - 1, 2):
        left, right = pages[index : index + 2]
        pages[index : index + 2] = level_page(left, right, gap, step), level_page(right, left, gap, step)

    labels = [label for page in pages for label in page.labels]
    areas = [w * h for page in pages for w, h in map(size_of, page.rects)]
    smallest = min(areas)
    has_warning = any("*" in label and area == smallest for label, area in zip(labels, areas))
    return Layout(layout.score, has_warning, pages)


def check(story, page_count, page, gap, margin, top, step, places=None):
    options = f"--page {page} --gap {gap} --margin {margin} --pages {page_count} --top {top}"
    chosen = read_layouts(run(story, options))
    expected = [level_layout(layout, Fraction(gap), Fraction(step)) for layout in chosen]
    options += f" --level {step}"
    output = run(story, options)
    printed = read_layouts(output)
    assert sorted(printed) == sorted(expected), (options, story)
    if places is not None:
        album = Album(page_count, *map(Fraction, (*page.split("x"), gap, margin)))
        check_rounding(output, run(story, f"{options} --decimals {places}"), places, story, album)

    keys = [(layout.has_warning, -float(layout.score)) for layout in printed]
    assert keys == sorted(keys), (options, story)
    if all(old.has_warning == new.has_warning for old, new in zip(chosen, expected)):
        assert printed == expected, (options, story)
    seen["reordered"] += printed != expected


if __name__ == "__main__":
    rng = random.Random(2027)
    for _ in range(120):
        story = make_story(rng, rng.randint(1, 14))
        page_count = rng.randint(1, min(len(story), 7))
        page, gap = rng.choice(["300x300", "350x250", "210x297"]), rng.choice(["0", "3.175", "5", "40"])
        check(story, page_count, page, gap, rng.choice(["0", "12.7"]), 8, rng.choice(["0", "15.5", "60", "999"]))

    for _ in range(20):
        check(*make_scenes(rng, rng.randint(1, 40), [1, 1, 2, 3, 5, 8, 13]), "300x250", "15", "5", 3, "200")

    # A small photo faces a full page, whose gaps may not fit in its height.
    for _ in range(20):
        story = make_story(rng, rng.randint(3, 7))
        story[0] = story[0]._replace(limit=rng.choice(["10", "20", "30"]), directions=[("own page", None)])
        check(story, 2, "300x300", "10", "0", 8, "999")

    # A very long album, and a crowded spread.
    check(make_story(rng, 1000), 200, "300x300", "4", "0", 3, "15")
    check(make_story(rng, 80), 2, "400x600", "2", "0", 1, "999")
    assert all(seen[case] for case in ["leveled", "too tall", "no room", "reordered"]), seen

    # Rounding puts no step back into a leveled spread.
    for _ in range(60):
        story, page = make_story(rng, rng.randint(2, 10)), rng.choice(["300x300", "350x250", "210x297"])
        check(story, 2, page, rng.choice(["4.5", "5"]), rng.choice(["0", "10"]), 2, "60", rng.randint(0, 1))
