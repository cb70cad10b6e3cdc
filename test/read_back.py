#!/usr/bin/env python3
"""Reads the built program's SVG back, and checks the rules against what's really drawn."""
import itertools
import re
import xml.etree.ElementTree as xml
from collections import Counter
from concurrent.futures import ThreadPoolExecutor

from drawings import CLOCKWISE_TURNS, INK, box, cell_at, colors, drop_of, read_cloth
from program import run
from shapes import cut_length, parts, rectangle, turned
from straight_cuts import two_cuts_would_do
from three_pieces import shortest_answer
from two_pieces import count_answers


def part_count(cells):
    return len(parts(cells))


def check_stripes(cells, is_striped, first_dark_row=None):
    """Checks that the shade goes by the row, and returns which of rows 0 and 1 is dark."""
    shades = sorted(set(cells.values()))
    assert len(shades) == (2 if is_striped else 1)
    if not is_striped:
        return None
    dark_row = next(y % 2 for (_, y), color in cells.items() if color == shades[0])
    assert all((color == shades[0]) == (y % 2 == dark_row) for (_, y), color in cells.items())
    assert first_dark_row in (None, dark_row), "stripes don't line up"
    return dark_row


def read_pieces(key, uncut, is_striped):
    """Checks that the key's pieces make the riddle's shape, and returns them by letter."""
    whole = read_cloth(uncut, uncut)
    assert colors(key, key).keys() == whole.keys(), "the key isn't this puzzle's"
    dark_row = check_stripes(whole, is_striped)
    pieces = {}
    for group in key:
        cells, label = read_cloth(group, key), group.find("{*}text")
        assert part_count(cells) == 1 and cell_at(label, key) in cells
        check_stripes(cells, is_striped, dark_row)
        pieces[label.text] = cells
    return pieces


def hole_count(cells):
    left, top = map(min, zip(*cells))
    right, bottom = map(max, zip(*cells))
    table = set(itertools.product(range(left - 1, right + 2), range(top - 1, bottom + 2)))
    return part_count(table - set(cells)) - 1


def around_each_point(cells):
    """Says which of the four cells around each point of the grid are cloth, going clockwise."""
    clockwise = [(0, 0), (1, 0), (1, 1), (0, 1)]
    points = {(x - dx, y - dy) for x, y in cells for dx, dy in clockwise}
    return [[int((x + dx, y + dy) in cells) for dx, dy in clockwise] for x, y in points]


def check_cape(cloth, size, count, has_hole):
    assert part_count(cloth) == 1 and hole_count(cloth) == (1 if has_hole else 0)
    pinches = [[1, 0, 1, 0], [0, 1, 0, 1]]
    assert not any(four in pinches for four in around_each_point(cloth)), "the cape is pinched"
    assert count_answers(cloth, size) == (1 if count == 2 else 0), "there's an easier way"

    covered = Counter((x - dx, y - dy) for x, y in cloth for dx, dy in rectangle(size, size))
    assert max(covered.values()) <= len(cloth) * 7 / 8, "the cape is nearly the square"


def check_straight_cuts(cape, square, size, is_striped):
    dark_rows = [check_stripes(cells, is_striped) for cells in (cape, square)]
    stripe_shift = sum(dark_rows) % 2 if is_striped else None
    assert not two_cuts_would_do(cape, size, stripe_shift), "two straight cuts solve it"


def check_key_length(pieces, size, is_striped):
    owners = {cell: letter for letter, cells in pieces.items() for cell in cells}
    length = cut_length(owners)

    # The limit lets the key itself in, so the solver can't pass by finding nothing.
    shortest = shortest_answer(set(owners), size, is_striped, limit=length + 1)
    assert shortest == length, f"the key cuts {length} edges, and the solver gives {shortest}"


def check_piece(cells, even_share):
    assert sum(sum(four) % 2 for four in around_each_point(cells)) >= 8, "a piece is too plain"
    assert hole_count(cells) == 0 and len(cells) >= even_share * 3 // 5


def check_page(page):
    """Checks that the figures share a scale, lie on the page and don't cover one another."""
    taken, units = [], set()
    for block in page.findall("{*}g"):
        drop = drop_of(block)
        assert not block.findall(".//*[@transform]"), "a figure is moved or flipped as it's drawn"
        for figure in block.findall("{*}g"):
            xs, ys, sizes = zip(*map(box, figure.findall(".//{*}rect")))
            units.update(sizes)
            left, right = min(xs), max(xs) + sizes[0]
            top, bottom = drop + min(ys), drop + max(ys) + sizes[0]
            assert 0 < left and right < int(page.get("width"))
            assert 0 < top and bottom < int(page.get("height"))
            assert all(left > beside or top > above for beside, above in taken), "figures overlap"
            taken.append((right, bottom))
    assert len(taken) == 4 and len(units) == 1, "the figures differ in scale"


def check_words(page):
    """Checks that the whole page is shown, and that its lines of text are in ink and lie apart."""
    assert page.get("viewBox") == f"0 0 {page.get('width')} {page.get('height')}", "it's cropped"
    assert page.get("fill") == INK != page.find("{*}rect").get("fill"), "the words can't be seen"
    bottom = 0
    for block in page.findall("{*}g"):
        drop = drop_of(block)
        for line in block.findall("{*}text"):
            baseline = drop + int(line.get("y"))
            assert bottom < baseline - int(line.get("font-size")), "a line covers what's above it"
            bottom = baseline
        for _, y, size in map(box, block.findall(".//{*}rect")):
            bottom = max(bottom, drop + y + size)
    assert bottom < int(page.get("height"))


def options_for(seed, size, count, hole, stripes):
    return f"--seed {seed} --size {size} --pieces {count} --hole {hole} --stripes {stripes}"


def check(page, seed, size, count, hole, stripes):
    check_page(page)
    check_words(page)
    words = "".join(page.itertext())
    assert options_for(seed, size, count, hole, stripes) in words
    assert f"a square, {size} by {size}." in words
    assert f"just {'two' if count == 2 else 'three'} pieces" in words
    assert ("a hole" in words) == (hole == "yes")
    assert ("stripes must line up" in words) == (stripes == "yes")

    cape, cape_key = page.findall(".//*[@class='cape']")
    square, square_key = page.findall(".//*[@class='square']")
    assert colors(square, square).keys() == rectangle(size, size)
    check_cape(set(colors(cape, cape)), size, count, hole == "yes")
    if count == 3:
        check_straight_cuts(colors(cape, cape), colors(square, square), size, stripes == "yes")

    in_cape = read_pieces(cape_key, cape, stripes == "yes")
    in_square = read_pieces(square_key, square, stripes == "yes")
    assert list(in_cape) == list(in_square) == list("ABC"[:count])
    if count == 3 and size <= 10:
        check_key_length(in_cape, size, stripes == "yes")

    dyes = [color for cells in in_cape.values() for color in set(cells.values())]
    assert len(dyes) == len(set(dyes)), "two pieces share a color"
    for letter, cells in in_cape.items():
        check_piece(cells, size * size // count)
        advice = re.search(rf"Piece {letter} has {len(cells)} cells, and (.*?)\.", words)[1]
        assert turned(cells, CLOCKWISE_TURNS[advice]) == turned(in_square[letter], 0)
        if letter == "A" or count == 2:
            assert CLOCKWISE_TURNS[advice] == 0


kinds = list(itertools.product([2, 3], ["no", "yes"], ["no", "yes"]))
orders = list(itertools.product([5, 6, 7, 8, 9], kinds))
orders += zip(range(10, 16), kinds[1:])
cases = [(seed, size, *kind) for seed, (size, kind) in enumerate(orders)]

# Seeds whose first choice of cape has a much shorter answer than its key.
cases += [(10, 8, 3, "yes", "no"), (4, 8, 3, "no", "no"), (10, 8, 3, "no", "yes")]
cases += [(2, 5, 3, "yes", "no")]

# Each kind at the largest size whose key has to be the shortest answer.
cases += [(1, 10, *kind) for kind in kinds if kind[0] == 3]

# Two of the seeds that variety.py counts.
cases += [(5, 8, 2, "no", "no"), (50, 5, 2, "yes", "no")]

# The largest size, with the most extreme seeds.
cases += [(2**63 - 1, 16, 2, "no", "no"), (-(2**63), 16, 3, "yes", "yes")]

with ThreadPoolExecutor(4) as pool:
    for case, svg in zip(cases, pool.map(run, [options_for(*case) for case in cases])):
        print(options_for(*case), flush=True)
        check(xml.fromstring(svg), *case)
