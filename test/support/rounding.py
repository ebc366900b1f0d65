"""Checks what --decimals prints against the exact output, leveled or not."""
import math
from decimal import Decimal
from fractions import Fraction

from .program import number


def nearest(length, places):
    """Rounds a half upward."""
    return Fraction(math.floor(length * 10**places + Fraction(1, 2)), 10**places)


def written(length, places):
    return f"{Decimal(int(length * 10**places)).scaleb(-places):f}"


def most_within(bound, places):
    return Fraction(math.floor(Fraction(bound) * 10**places), 10**places) if bound else math.inf


def pictures_on(exact_page, page, places, story):
    """Yields each photo's exact rectangle, its rounded one, and the longest side that it may print."""
    for label, exact, rect in zip(page.labels, exact_page.rects, page.rects, strict=True):
        place = int(label.split()[0].rstrip("*"))
        yield exact, rect, most_within(story[place - 1].limit, places)


def check_edges(exact_page, page, places, story, album):
    """Checks that each edge is the nearest that keeps the photo on its page and within its limit."""
    for exact, rect, longest in pictures_on(exact_page, page, places, story):
        left, top, right, bottom = (
            min(nearest(edge, places), most_within(side, places))
            for edge, side in zip(exact, [album.width, album.height] * 2)
        )
        assert rect == (left, top, min(right, left + longest), min(bottom, top + longest)), page


def check_distances(exact_spread, spread, places, story, album):
    """Checks that edges that were level, or a gap apart, still are, unless a limit or the page stops one."""
    step = Fraction(1, 10**places)
    printed_at = {}
    for exact_page, page, origin in zip(exact_spread, spread, [0, album.width]):
        for exact, rect, longest in pictures_on(exact_page, page, places, story):
            for index, (edge, printed) in enumerate(zip(exact, rect)):
                is_across = index % 2 == 0
                is_at_limit = index >= 2 and printed - rect[index - 2] == longest
                if is_at_limit or edge > most_within(album.width if is_across else album.height, places):
                    continue
                # Facing pages share one ruler, unless the places can't express where the fold is.
                ruler, shift = (origin % step, origin) if is_across else ("down", 0)
                position = printed + shift
                assert printed_at.setdefault((ruler, edge + shift), position) == position, spread

    for (ruler, edge), printed in printed_at.items():
        if album.gap % step == 0 and (ruler, edge + album.gap) in printed_at:
            assert printed_at[ruler, edge + album.gap] == printed + album.gap, spread


def check_rounding(exact_output, output, places, story, album):
    """Checks that --decimals rounds each edge and margin, and changes nothing else."""
    for exact, line in zip(exact_output.lines, output.lines, strict=True):
        assert line.words == exact.words, line
        assert all(length == written(number(length), places) for length in line.lengths), line

    for exact, layout in zip(exact_output.layouts, output.layouts, strict=True):
        for exact_page, page in zip(exact.pages, layout.pages, strict=True):
            check_edges(exact_page, page, places, story, album)
            assert page.margins == [nearest(margin, places) for margin in exact_page.margins], page
        for left in range(0, len(layout.pages), 2):
            check_distances(exact.pages[left : left + 2], layout.pages[left : left + 2], places, story, album)
