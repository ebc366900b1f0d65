#!/usr/bin/env python3
"""Runs the built program, $PROGRAM, and checks the rules on the fractions that it prints."""
import random
import sys
from fractions import Fraction

sys.dont_write_bytecode = True
from support.program import album_of, run
from support.rects import bounds_of, first_cut, size_of
from support.rounding import check_rounding
from support.stories import make_scenes, make_story


def is_tiled(rects, gap):
    """Says whether the rectangles split, again and again, into aligned parts that are a gap apart."""
    cut = first_cut(rects, gap)
    return all(is_tiled(part, gap) for part in cut[1:]) if cut else len(rects) == 1


def check_page(page, page_number, album):
    """Returns whether the photos span the page."""
    assert is_tiled(page.rects, album.gap), page
    left, right, top, bottom = page.margins
    assert bounds_of(page.rects) == (left, top, album.width - right, album.height - bottom), page

    least_left = least_right = album.margin
    if album.page_count == 1:
        assert page.title == "Page 1", page
    elif page_number % 2 == 1:
        assert page.title == f"Page {page_number}, left of the fold", page
        least_right = max(album.margin, album.gap / 2)
    else:
        assert page.title == f"Page {page_number}, right of the fold", page
        least_left = max(album.margin, album.gap / 2)

    # What's left over is shared evenly.
    assert left - least_left == right - least_right >= 0 and top == bottom >= album.margin, page
    return left == least_left or top == album.margin


def check_directions(story, page_of):
    for index, photo in enumerate(story):
        page = page_of[index]
        for words, count in photo.directions:
            if words.startswith("new"):
                assert page_of.index(page) == index and (words == "new page" or page % 2 == 1), photo
            else:
                assert page_of[index : index + count] == [page] * count, photo
                assert words == "together" or page_of.count(page) == count, photo


def check_layout(layout, story, album):
    assert len(layout.pages) == album.page_count
    limits = {photo.name: Fraction(photo.limit) for photo in story if photo.limit}
    pictures, page_of = [], []
    for page_number, page in enumerate(layout.pages, 1):
        on_page = [(label.split()[1], *size_of(rect)) for label, rect in zip(page.labels, page.rects)]
        spans_page = check_page(page, page_number, album)
        assert spans_page or any(max(w, h) == limits.get(name) for name, w, h in on_page), page
        pictures += on_page
        page_of += [page_number] * len(on_page)

    assert [name for name, _, _ in pictures] == [photo.name for photo in story]
    check_directions(story, page_of)

    smallest = min(w * h for _, w, h in pictures)
    is_slighted = False
    for photo, (_, w, h) in zip(story, pictures):
        across, down = map(Fraction, photo.shape.split(":"))
        assert w > 0 and w * down == h * across, photo
        assert photo.limit is None or max(w, h) <= limits[photo.name], photo
        is_slighted |= photo.is_favorite and w * h == smallest

    assert is_slighted == layout.has_warning


def check(story, album, top, places=None):
    output = run(story, album, top=top)
    if places is not None:
        check_rounding(output, run(story, album, top=top, decimals=places), places, story, album)

    for index, layout in enumerate(output.layouts):
        check_layout(layout, story, album)
        assert all(layout.pages != earlier.pages for earlier in output.layouts[:index])

    keys = [(layout.has_warning, -layout.score) for layout in output.layouts]
    assert 1 <= len(keys) <= top and keys == sorted(keys)


if __name__ == "__main__":
    rng = random.Random(2027)
    for _ in range(60):
        story = make_story(rng, rng.randint(1, 14))
        page_count = rng.randint(1, min(len(story), 7))
        width, height = rng.choice([(300, 300), (350, 250), (210, 297)])
        gap, margin = rng.choice(["0", "3.175", "5", "15"]), rng.choice(["0", "0", "2.5", "12.7"])
        album = album_of(page_count, width, height, gap, margin)
        check(story, album, top=25, places=rng.choice([0, 1, 2, 6]))

    # Pages in inches, where rounding is coarse beside the photos and the gaps.
    for _ in range(20):
        story = make_story(rng, rng.randint(2, 14))
        width, height = rng.choice([("12.75", "9.75"), ("8.5", "11"), ("11", "11"), ("1.9", "0.9")])
        album = album_of(2, width, height, rng.choice(["0", "0.125"]), "0")
        check(story, album, top=10, places=rng.randint(0, 1))

    # A very long album, and a very crowded page.
    check(make_story(rng, 1000), album_of(200, 300, 300, "4", "0"), top=3)
    check(make_story(rng, 100), album_of(1, 600, 400, "2", "0"), top=3)

    # Albums in scenes, and a very long one.
    for _ in range(60):
        story, page_count = make_scenes(rng, rng.randint(1, 40), [1, 1, 2, 3, 5, 8, 13])
        album = album_of(page_count, 300, 250, rng.choice(["0", "3.175", "15"]), "5")
        check(story, album, top=10, places=1)
    story, page_count = make_scenes(rng, 1000, [1, 3, 5, 7, 9])
    check(story, album_of(page_count, 300, 300, "4", "0"), top=3)
