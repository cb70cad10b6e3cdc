"""Solves a cape with two straight cuts, by another method than the program's."""
import itertools

from shapes import parts


def halves(cloth):
    """Cuts all along each grid line, and sews the scraps back into two pieces in every way."""
    for axis in (0, 1):
        for line in {cell[axis] for cell in cloth}:
            before = {cell for cell in cloth if cell[axis] < line}
            first, *others = parts(before) + parts(cloth - before)
            for count in range(len(others)):
                for scraps in itertools.combinations(others, count):
                    piece = first.union(*scraps)
                    if len(parts(piece)) == len(parts(cloth - piece)) == 1:
                        yield piece, cloth - piece


def placings(piece, side, stripe_shift):
    """Returns the cells that the piece covers, as bits, for each way to lay it in the square."""
    found, cells = set(), list(piece)
    first_row = cells[0][1]
    for turns in range(4):
        left, top = map(min, zip(*cells))
        cells = [(x - left, y - top) for x, y in cells]
        right, bottom = map(max, zip(*cells))
        bits = sum(1 << (y * side + x) for x, y in cells)
        for dx, dy in itertools.product(range(side - right), range(side - bottom)):
            shift = (cells[0][1] + dy - first_row) % 2
            if stripe_shift is None or (turns % 2 == 0 and shift == stripe_shift):
                found.add(bits << (dy * side + dx))
        cells = [(-y, x) for x, y in cells]
    return found


def two_cuts_would_do(cape, side, stripe_shift=None):
    """On striped cloth, row y of the cape has the shade of row y + stripe_shift of the square."""
    square = (1 << side * side) - 1
    for pair in halves(frozenset(cape)):
        for kept, rest in itertools.permutations(pair):
            rooms = [square - bits for bits in placings(kept, side, stripe_shift)]
            if not rooms:
                continue
            for pieces in halves(rest):
                seconds, thirds = (placings(piece, side, stripe_shift) for piece in pieces)
                for room, second in itertools.product(rooms, seconds):
                    if room & second == second and room - second in thirds:
                        return True
    return False
