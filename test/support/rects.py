"""Exact rectangles, and how they nest."""
from collections import namedtuple

Rect = namedtuple("Rect", "left top right bottom")


def size_of(rect):
    return rect.right - rect.left, rect.bottom - rect.top


def bounds_of(rects):
    lefts, tops, rights, bottoms = zip(*rects)
    return Rect(min(lefts), min(tops), max(rights), max(bottoms))


def first_cut(rects, gap):
    """Returns whether the rectangles are a row, and their two aligned parts that are a gap apart."""
    for cut in range(1, len(rects)):
        a, b = bounds_of(rects[:cut]), bounds_of(rects[cut:])
        is_row = (a.right + gap, a.top, a.bottom) == (b.left, b.top, b.bottom)
        is_column = (a.bottom + gap, a.left, a.right) == (b.top, b.left, b.right)
        if is_row or is_column:
            return is_row, rects[:cut], rects[cut:]
    return None
