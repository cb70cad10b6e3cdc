"""Shapes on the grid. Each is a set of (x, y) cells, or a dict from cells to their colors."""
import itertools


def rectangle(width, height):
    return set(itertools.product(range(width), range(height)))


def neighbors(x, y):
    return {(x + 1, y), (x - 1, y), (x, y + 1), (x, y - 1)}


def parts(cells):
    unseen, found = set(cells), []
    while unseen:
        part = [unseen.pop()]
        for x, y in part:
            near = unseen & neighbors(x, y)
            unseen -= near
            part += near
        found.append(frozenset(part))
    return found


def turned(cells, turns):
    for _ in range(turns):
        cells = {(-y, x): color for (x, y), color in cells.items()}
    left, top = map(min, zip(*cells))
    return {(x - left, y - top): color for (x, y), color in cells.items()}


def outline(cape):
    """Returns the cape's cells, the same however it's turned or mirrored."""
    mirrored = {(-x, y): color for (x, y), color in cape.items()}
    return min(tuple(sorted(turned(face, n))) for face in (cape, mirrored) for n in range(4))


def cut_length(owners):
    """Counts the edges whose two cells have different owners."""
    return sum(
        owners.get(near, owner) != owner
        for (x, y), owner in owners.items()
        for near in [(x + 1, y), (x, y + 1)]
    )
