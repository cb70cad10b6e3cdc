"""Reads the shapes back from the figures of a sheet or a booklet's page."""
import functools
import re

from shapes import neighbors

INK = "#33281f"
CLOCKWISE_TURNS = {
    "stays the same way up": 0,
    "takes a quarter turn clockwise": 1,
    "takes a half turn": 2,
    "takes a quarter turn counterclockwise": 3,
}


def drop_of(block):
    return int(re.fullmatch(r"translate\(0 (\d+)\)", block.get("transform"))[1])


def box(rect):
    return [int(rect.get(name)) for name in ("x", "y", "width")]


@functools.cache
def grid_of(figure):
    """Returns a figure's left edge, its top edge and the size of its cells."""
    return [min(column) for column in zip(*map(box, figure.findall(".//{*}rect")))]


def cell_at(element, figure):
    """Returns the cell that an element lies in, counting from the figure's top left."""
    left, top, unit = grid_of(figure)
    return (int(element.get("x")) - left) // unit, (int(element.get("y")) - top) // unit


def point_at(x, y, figure):
    left, top, unit = grid_of(figure)
    assert (x - left) % unit == (y - top) % unit == 0, "a point is off the grid"
    return (x - left) // unit, (y - top) // unit


def colors(group, figure):
    rects = group.findall(".//{*}rect")
    assert all(rect.get("height") == rect.get("width") for rect in rects), "a cell is stretched"
    cells = {point_at(*box(rect)[:2], figure): rect.get("fill") for rect in rects}
    assert len(cells) == len(rects), "cells overlap"
    return cells


def cut_lines(group, figure):
    """Returns a group's heavy lines, each as the pair of cells that it runs between."""
    grid, path = [child for child in group if not child.tag.endswith("text")]
    assert path.tag.endswith("path"), "the cells are painted over the cut lines"
    assert set(path.attrib) == {"d", "fill", "stroke", "stroke-width", "stroke-linecap"}
    assert path.get("fill") == "none" and path.get("stroke") == grid.get("stroke") == INK
    assert float(path.get("stroke-width")) >= 2 * float(grid.get("stroke-width", 1))
    assert 0 < float(grid.get("stroke-opacity")) <= 0.5, "the grid is missing, or looks like cuts"

    stroke = r"M(\d+) (\d+)([hv])(\d+)"
    assert re.fullmatch(f"({stroke})*", path.get("d"))
    lines = set()
    for from_x, from_y, direction, length in re.findall(stroke, path.get("d")):
        assert int(length) == grid_of(figure)[2]
        x, y = point_at(int(from_x), int(from_y), figure)
        lines.add(frozenset([(x, y), (x, y - 1) if direction == "h" else (x - 1, y)]))
    return lines


def read_cloth(group, figure):
    """Checks that cutting along a group's heavy lines frees just its cells, and returns those."""
    cells = colors(group, figure)
    edge = {frozenset([cell, near]) for cell in cells for near in neighbors(*cell) - cells.keys()}
    assert cut_lines(group, figure) == edge, "the cut lines aren't the edge of the cloth"
    return cells
