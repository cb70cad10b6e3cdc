"""Finds a cape's shortest answer in three pieces, sharing no code or proof with the program.

It lays the square over the cape three times, and shares the cells out among those frames. Unlike
the program, it wants each piece in one piece of cloth, lets the stripes start on either row of the
square, and never gives up.
"""
import itertools
from collections import namedtuple

from shapes import cut_length, parts

# `spots` has the spot in the square for each cell under the frame, and `filled` has those as bits.
# `shift` is 1 if it takes even rows to odd ones.
Frame = namedtuple("Frame", "spots filled shift")


def windows(cape, side, is_striped):
    """Gives the cells under each position of the square, and a frame for each way up."""
    square = list(itertools.product(range(side), repeat=2))
    for left, top in {(x - dx, y - dy) for x, y in cape for dx, dy in square}:
        spots = {(left + x, top + y): (x, y) for x, y in square if (left + x, top + y) in cape}
        cell, frames = min(spots), []
        for _ in range(4):
            filled = sum(1 << (y * side + x) for x, y in spots.values())
            frames.append(Frame(spots, filled, (spots[cell][1] - cell[1]) % 2 if is_striped else 0))
            spots = {each: (side - 1 - y, x) for each, (x, y) in spots.items()}
        yield set(spots), frames[::2] if is_striped else frames


def frame_trios(cape, side, is_striped):
    """Gives the frames that cover both shapes between them. The first keeps its way up."""
    everywhere = list(windows(cape, side, is_striped))
    over = {cell: [window for window in everywhere if cell in window[0]] for cell in cape}
    full = (1 << side * side) - 1
    for under_first, (first, *_) in over[min(cape)]:
        outside = cape - under_first
        for under_second, seconds in over[min(outside)] if outside else everywhere:
            rest = outside - under_second
            for under_third, thirds in over[min(rest)] if rest else everywhere:
                if not rest <= under_third:
                    continue
                for second, third in itertools.product(seconds, thirds):
                    lines_up = first.shift == second.shift == third.shift
                    if lines_up and first.filled | second.filled | third.filled == full:
                        yield first, second, third


def shortest_sharing(choices, owners, limit):
    """`choices` has each (owner, spot) that's still open to a cell without an owner."""
    while forced := {cell: few[0] for cell, few in choices.items() if len(few) == 1}:
        taken = {spot for _, spot in forced.values()}
        if len(taken) < len(forced):
            return limit
        owners = owners | {cell: owner for cell, (owner, _) in forced.items()}
        choices = {
            cell: [choice for choice in few if choice[1] not in taken]
            for cell, few in choices.items()
            if cell not in forced
        }

    open_spots = {spot for few in choices.values() for _, spot in few}
    if len(open_spots) < len(choices) or cut_length(owners) >= limit:
        return limit
    if not choices:
        pieces = [[cell for cell in owners if owners[cell] == owner] for owner in range(3)]
        return cut_length(owners) if all(len(parts(piece)) == 1 for piece in pieces) else limit

    cell = min(choices, key=lambda each: len(choices[each]))
    for choice in choices[cell]:
        limit = shortest_sharing(choices | {cell: [choice]}, owners, limit)
    return limit


def shortest_answer(cape, side, is_striped, limit):
    """Returns the length of the shortest answer, or `limit` if none is shorter than that."""
    assert len(cape) == side * side
    cells = sorted(cape)
    for trio in frame_trios(cape, side, is_striped):
        choices = {cell: [] for cell in cells}
        for owner, frame in enumerate(trio):
            for cell, spot in frame.spots.items():
                choices[cell].append((owner, spot))
        limit = shortest_sharing(choices, {}, limit)
    return limit
