"""Runs the built program, $PROGRAM, and reads what it prints."""
import os
import re
import subprocess
from collections import namedtuple
from decimal import Decimal
from fractions import Fraction

from .rects import Rect
from .stories import list_of

Album = namedtuple("Album", "page_count width height gap margin")

# A printed line, with its lengths taken out as they were written, and without a table's padding.
Line = namedtuple("Line", "words lengths")
Page = namedtuple("Page", "title labels rects margins")
Layout = namedtuple("Layout", "score has_warning pages")
Output = namedtuple("Output", "layouts lines")

LENGTH = r"\d[\d /.]*"


def album_of(page_count, width, height, gap, margin):
    """Each length is a whole number, or a decimal as text."""
    return Album(page_count, *map(Fraction, (width, height, gap, margin)))


def run(story, album, **options):
    """Any further option is given by its name, as in `top=3`."""
    width, height, gap, margin = (Decimal(length.numerator) / length.denominator for length in album[1:])
    options.update(page=f"{width}x{height}", gap=gap, margin=margin, pages=album.page_count)
    command = [os.environ["PROGRAM"]]
    for name, value in options.items():
        command += [f"--{name}", str(value)]

    text = subprocess.check_output(command, input=list_of(story), encoding="utf-8")
    lines = [read_line(line) for line in text.splitlines()]
    return Output(read_layouts(lines), lines)


def number(text):
    return sum(Fraction(part) for part in text.split())


def read_line(text):
    cells = re.split(" {2,}", text)
    if text.startswith("photo"):
        return Line("  ".join(cells), [])
    if text[:1].isdigit():
        return Line(cells[0], cells[1:])
    if text.startswith("Leftover"):
        return Line(re.sub(LENGTH, "", text), re.findall(LENGTH, text))
    return Line(text, [])


def read_page(lines):
    """Reads from a page's title to its leftover margins."""
    end = next(index for index, line in enumerate(lines) if line.words.startswith("Leftover"))
    title, _, *rows, margins = lines[: end + 1]
    rects = [Rect(x, y, x + w, y + h) for x, y, w, h in (map(number, row.lengths) for row in rows)]
    return Page(title.words, [row.words for row in rows], rects, list(map(number, margins.lengths)))


def read_layouts(lines):
    layouts = []
    for index, (words, _) in enumerate(lines):
        if words.startswith("=== Layout"):
            score = Fraction(re.search(r"score ([\d.]+)", words)[1])
            layouts.append(Layout(score, "a favorite is the smallest" in words, []))
        elif words.startswith("Page "):
            layouts[-1].pages.append(read_page(lines[index:]))
    return layouts
