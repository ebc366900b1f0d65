"""Makes lists of photos."""
from collections import namedtuple

# A photo's directions are those on the lines above it, as pairs of words and a count or None.
Photo = namedtuple("Photo", "name shape is_favorite limit directions", defaults=[()])

SHAPES = ["3:2", "3:2", "3:2", "2:3", "2:3", "1:1", "4:5", "16:9", "2.39:1", "6016:4016"]
LIMITS = [None] * 9 + ["60", "100.6", "150"]


def make_story(rng, count):
    return [
        Photo(f"img{n}", rng.choice(SHAPES), rng.random() < 0.25, rng.choice(LIMITS))
        for n in range(count)
    ]


def make_scenes(rng, count, page_sizes):
    """Returns a story and a page count, with directions that a secret sharing over those pages obeys."""
    story, pages = make_story(rng, count), []
    while sum(pages) < count:
        pages.append(min(rng.choice(page_sizes), count - sum(pages)))

    def direct(index, words, count=None):
        if rng.random() < 0.2:
            story[index] = story[index]._replace(directions=(*story[index].directions, (words, count)))

    for page, size in enumerate(pages):
        start = sum(pages[:page])
        direct(start, "new page" if page % 2 else "new spread")
        direct(start, "own page", size)
        for _ in range(2):
            skipped = rng.randrange(size)
            direct(start + skipped, "together", rng.randint(1, size - skipped))
    return story, len(pages)


def line_of(photo):
    directions = "".join(f"{words} {count or ''}\n" for words, count in photo.directions)
    limit = f"max={photo.limit}" if photo.limit else ""
    return f"{directions}{photo.name} {photo.shape} {'favorite' * photo.is_favorite} {limit}\n"


def list_of(story):
    return "".join(map(line_of, story))
