"""Solves a cape in two pieces, by another method than the program's.

It works from the cape to the square. The piece that has the cape's first cell keeps its way up, so
an answer isn't counted again when the finished square is turned. Pieces may be in loose scraps.
"""
import functools
import itertools


def count_packings(choices):
    """Counts, up to 2, the ways to give each cell one of its choices of spot, with none shared."""
    if len(set().union(*choices)) < len(choices):
        return 0
    taken = set()
    while choices:
        choices = [[spot for spot in spots if spot not in taken] for spots in choices]
        choices.sort(key=len)
        if len(choices[0]) != 1:
            return min(2, sum(count_packings([[spot]] + choices[1:]) for spot in choices[0]))
        taken.add(choices.pop(0)[0])
    return 1


def count_answers(cape, side):
    """Counts, up to 2, the ways to make the square. A cape that needs no cut has more than one."""
    assert len(cape) == side * side
    first_cell = min(cape)
    square = list(itertools.product(range(side), repeat=2))

    @functools.cache
    def frames(cell):
        """Lays the square over the cell in every way, and gives the spot of each cell under it."""
        return [
            {(left + x, top + y): (x, y) for x, y in square if (left + x, top + y) in cape}
            for left, top in [(cell[0] - x, cell[1] - y) for x, y in square]
        ]

    count = 0
    for first in frames(first_cell):
        outside = cape - first.keys()
        if not outside:
            return 2
        for second in frames(min(outside)):
            if not outside <= second.keys():
                continue
            second = {cell: spot for cell, spot in second.items() if cell != first_cell}
            for _ in range(4):
                second = {cell: (side - 1 - y, x) for cell, (x, y) in second.items()}
                count += count_packings(
                    [[frame[cell] for frame in (first, second) if cell in frame] for cell in cape]
                )
    return min(2, count)
