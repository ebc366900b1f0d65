#!/usr/bin/env python3
"""Runs the built program, $PROGRAM, and checks the rules on the fractions that it prints."""
import math
import os
import random
import re
import subprocess
from collections import namedtuple
from decimal import Decimal
from fractions import Fraction

# A photo's directions are those on the lines above it, as pairs of words and a count or None.
Photo = namedtuple("Photo", "name shape is_favorite limit directions", defaults=[()])
Album = namedtuple("Album", "page_count width height gap margin")
Rect = namedtuple("Rect", "left top right bottom")

SHAPES = ["3:2", "3:2", "3:2", "2:3", "2:3", "1:1", "4:5", "16:9", "2.39:1", "6016:4016"]
LIMITS = [None] * 9 + ["60", "100.6", "150"]
LENGTH = r"\d[\d /]*"


def make_story(rng, count):
    return [
        Photo(f"img{n}", rng.choice(SHAPES), rng.random() < 0.25, rng.choice(LIMITS))
        for n in range(count)
    ]


def make_scenes(rng, count, page_sizes):
    """Returns a story and a page count, with directions that a secret sharing over those pages obeys."""
    story, pages = make_story(rng, count), []
    while sum(pages) < count:
        pages.append(min(rng.choice(page_sizes), count - sum(pages)))

    def direct(index, words, count=None):
        if rng.random() < 0.2:
            story[index] = story[index]._replace(directions=(*story[index].directions, (words, count)))

    for page, size in enumerate(pages):
        start = sum(pages[:page])
        direct(start, "new page" if page % 2 else "new spread")
        direct(start, "own page", size)
        for _ in range(2):
            skipped = rng.randrange(size)
            direct(start + skipped, "together", rng.randint(1, size - skipped))
    return story, len(pages)


def line_of(photo):
    directions = "".join(f"{words} {count or ''}\n" for words, count in photo.directions)
    limit = f"max={photo.limit}" if photo.limit else ""
    return f"{directions}{photo.name} {photo.shape} {'favorite' * photo.is_favorite} {limit}\n"


def number(text):
    return sum(Fraction(part) for part in text.split())


def cells_of(row):
    return re.split(" {2,}", row)


def bounds_of(rects):
    lefts, tops, rights, bottoms = zip(*rects)
    return Rect(min(lefts), min(tops), max(rights), max(bottoms))


def first_cut(rects, gap):
    """Returns whether the rectangles are a row, and their two aligned parts that are a gap apart."""
    for cut in range(1, len(rects)):
        a, b = bounds_of(rects[:cut]), bounds_of(rects[cut:])
        is_row = (a.right + gap, a.top, a.bottom) == (b.left, b.top, b.bottom)
        is_column = (a.bottom + gap, a.left, a.right) == (b.top, b.left, b.right)
        if is_row or is_column:
            return is_row, rects[:cut], rects[cut:]
    return None


def is_tiled(rects, gap):
    """Says whether the rectangles split, again and again, into aligned parts that are a gap apart."""
    cut = first_cut(rects, gap)
    return all(is_tiled(part, gap) for part in cut[1:]) if cut else len(rects) == 1


def check_page(text, page_number, album):
    """Returns each photo's name, width and height, and whether together they span the page."""
    title, _, *rows, margins = text.splitlines()
    pictures, rects = [], []
    for row in rows:
        label, *cells = cells_of(row)
        x, y, w, h = map(number, cells)
        pictures.append((label.split()[1], w, h))
        rects.append(Rect(x, y, x + w, y + h))

    assert is_tiled(rects, album.gap), text
    left, right, top, bottom = map(number, re.findall(LENGTH, margins))
    assert bounds_of(rects) == (left, top, album.width - right, album.height - bottom), text

    least_left = least_right = album.margin
    if album.page_count == 1:
        assert title == "Page 1", text
    elif page_number % 2 == 1:
        assert title == f"Page {page_number}, left of the fold", text
        least_right = max(album.margin, album.gap / 2)
    else:
        assert title == f"Page {page_number}, right of the fold", text
        least_left = max(album.margin, album.gap / 2)

    # What's left over is shared evenly.
    assert left - least_left == right - least_right >= 0 and top == bottom >= album.margin, text
    return pictures, left == least_left or top == album.margin


def check_directions(story, page_of):
    for index, photo in enumerate(story):
        page = page_of[index]
        for words, count in photo.directions:
            if words.startswith("new"):
                assert page_of.index(page) == index and (words == "new page" or page % 2 == 1), photo
            else:
                assert page_of[index : index + count] == [page] * count, photo
                assert words == "together" or page_of.count(page) == count, photo


def check_layout(text, story, album):
    """Returns the key that the layout should be ranked by."""
    pages = re.findall(r"^Page .*?^Leftover[^\n]*", text, re.M | re.S)
    assert len(pages) == album.page_count
    limits = {photo.name: Fraction(photo.limit) for photo in story if photo.limit}
    pictures, page_of = [], []
    for page_number, page in enumerate(pages, 1):
        on_page, spans_page = check_page(page, page_number, album)
        assert spans_page or any(max(w, h) == limits.get(name) for name, w, h in on_page), page
        pictures += on_page
        page_of += [page_number] * len(on_page)

    assert [name for name, _, _ in pictures] == [photo.name for photo in story]
    check_directions(story, page_of)

    smallest = min(w * h for _, w, h in pictures)
    is_slighted = False
    for photo, (_, w, h) in zip(story, pictures):
        across, down = map(Fraction, photo.shape.split(":"))
        assert w > 0 and w * down == h * across, photo
        assert photo.limit is None or max(w, h) <= limits[photo.name], photo
        is_slighted |= photo.is_favorite and w * h == smallest

    assert is_slighted == ("a favorite is the smallest" in text)
    return is_slighted, -float(re.search(r"score ([\d.]+)", text)[1])


def rounded(text, places):
    """Rounds a printed fraction to the nearest, and a half upward."""
    units = math.floor(number(text) * 10**places + Fraction(1, 2))
    return f"{Decimal(units).scaleb(-places):f}"


def most_within(bound, places):
    return Fraction(math.floor(Fraction(bound) * 10**places), 10**places) if bound else math.inf


def rect_of(row):
    x, y, w, h = map(number, cells_of(row)[1:])
    return Rect(x, y, x + w, y + h)


def limit_of(row, story):
    return story[int(re.match(r"\d+", row)[0]) - 1].limit


def check_rounded_row(exact, line, places, story, album):
    """Checks that each edge is the nearest that keeps the photo on its page and within its limit."""
    label, *cells = cells_of(line)
    assert label == cells_of(exact)[0] and all(cell == rounded(cell, places) for cell in cells), line
    left, top, right, bottom = (
        min(number(rounded(str(edge), places)), most_within(side, places))
        for edge, side in zip(rect_of(exact), [album.width, album.height] * 2)
    )
    longest = most_within(limit_of(line, story), places)
    assert rect_of(line) == (left, top, min(right, left + longest), min(bottom, top + longest)), line


def check_distances(exact_spread, spread, places, story, album):
    """Checks that edges that were level, or a gap apart, still are, unless a limit or the page stops one."""
    step = Fraction(1, 10**places)
    printed_at = {}
    for exact, line in zip(exact_spread.splitlines(), spread.splitlines()):
        if line.startswith("Page"):
            origin = album.width if "right of the fold" in line else 0
        if not line[:1].isdigit():
            continue
        rect, longest = rect_of(line), most_within(limit_of(line, story), places)
        for index, (edge, printed) in enumerate(zip(rect_of(exact), rect)):
            is_across = index % 2 == 0
            is_at_limit = index >= 2 and printed - rect[index - 2] == longest
            if is_at_limit or edge > most_within(album.width if is_across else album.height, places):
                continue
            # Facing pages share one ruler, unless the places can't express where the fold is.
            ruler, shift = (origin % step, origin) if is_across else ("down", 0)
            assert printed_at.setdefault((ruler, edge + shift), printed + shift) == printed + shift, spread

    for (ruler, edge), printed in printed_at.items():
        if album.gap % step == 0 and (ruler, edge + album.gap) in printed_at:
            assert printed_at[ruler, edge + album.gap] == printed + album.gap, spread


def check_rounding(exact_output, output, places, story, album):
    """Checks that --decimals rounds each edge and margin, and changes nothing else."""
    for exact_spread, spread in zip(exact_output.split("╔"), output.split("╔")):
        check_distances(exact_spread, spread, places, story, album)
    for exact, line in zip(exact_output.splitlines(), output.splitlines(), strict=True):
        if exact.startswith("Leftover"):
            assert line == re.sub(LENGTH, lambda length: rounded(length[0], places), exact), line
        elif exact[:1].isdigit():
            check_rounded_row(exact, line, places, story, album)
        elif exact.startswith("photo"):
            assert cells_of(line) == cells_of(exact), line
        else:
            assert line == exact, line


def run(story, options):
    command = [os.environ["PROGRAM"], *options.split()]
    return subprocess.check_output(command, input="".join(map(line_of, story)), encoding="utf-8")


def check(story, page_count, width, height, gap, margin, top, places=None):
    options = f"--page {width}x{height} --gap {gap} --margin {margin} --pages {page_count} --top {top}"
    output = run(story, options)
    album = Album(page_count, *map(Fraction, (width, height, gap, margin)))
    if places is not None:
        check_rounding(output, run(story, f"{options} --decimals {places}"), places, story, album)

    layouts = output.split("=== Layout")[1:]
    keys = [check_layout(text, story, album) for text in layouts]
    assert 1 <= len(keys) <= top and keys == sorted(keys)
    assert len({text.partition("\n")[2].strip() for text in layouts}) == len(layouts)


if __name__ == "__main__":
    rng = random.Random(2027)
    for _ in range(60):
        story = make_story(rng, rng.randint(1, 14))
        page_count = rng.randint(1, min(len(story), 7))
        width, height = rng.choice([(300, 300), (350, 250), (210, 297)])
        gap, margin = rng.choice(["0", "3.175", "5", "15"]), rng.choice(["0", "0", "2.5", "12.7"])
        check(story, page_count, width, height, gap, margin, top=25, places=rng.choice([0, 1, 2, 6]))

    # Pages in inches, where rounding is coarse beside the photos and the gaps.
    for _ in range(20):
        story = make_story(rng, rng.randint(2, 14))
        width, height = rng.choice([("12.75", "9.75"), ("8.5", "11"), ("11", "11"), ("1.9", "0.9")])
        check(story, 2, width, height, rng.choice(["0", "0.125"]), "0", top=10, places=rng.randint(0, 1))

    # A very long album, and a very crowded page.
    check(make_story(rng, 1000), 200, 300, 300, "4", "0", top=3)
    check(make_story(rng, 100), 1, 600, 400, "2", "0", top=3)

    # Albums in scenes, and a very long one.
    for _ in range(60):
        story, page_count = make_scenes(rng, rng.randint(1, 40), [1, 1, 2, 3, 5, 8, 13])
        check(story, page_count, 300, 250, rng.choice(["0", "3.175", "15"]), "5", top=10, places=1)
    check(*make_scenes(rng, 1000, [1, 3, 5, 7, 9]), 300, 300, "4", "0", top=3)
