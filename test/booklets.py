#!/usr/bin/env python3
"""Reads booklets back, and compares each with one that's put together from single sheets."""
import itertools
import os
import re
import tempfile
import xml.etree.ElementTree as xml
from pathlib import Path

from drawings import CLOCKWISE_TURNS, box, cell_at, drop_of, grid_of, read_cloth
from program import run
from shapes import cut_length, outline, turned

MM = 6
SECTIONS = [("Puzzle", 2), ("Hint", 4), ("Key", 4)]


def figures(element):
    return [group for group in element.iter() if group.get("class") in ("cape", "square")]


def sentences(element):
    texts = ("".join(text.itertext()).strip() for text in element.findall(".//{*}text"))
    return [text for text in texts if len(text) > 1]


def letters(figure):
    return [(label.text, cell_at(label, figure)) for label in figure.findall(".//{*}text")]


def pieces(figure):
    return {group.find("{*}text").text: read_cloth(group, figure) for group in figure}


def spell(cape):
    width, height = (max(along) + 1 for along in zip(*cape))
    return "/".join("".join(".#"[(x, y) in cape] for x in range(width)) for y in range(height))


class Sheet:
    def __init__(self, seed, options):
        page = xml.fromstring(run(f"--seed {seed} {options}"))
        words, shown = sentences(page), figures(page)
        self.riddle, self.key_words, self.footnote = words[1:4], words[5:-1], words[-1]
        self.uncut = [read_cloth(figure, figure) for figure in shown[:2]]
        self.key = [pieces(figure) for figure in shown[2:]]
        self.key_letters = [letters(figure) for figure in shown[2:]]
        self.cape = self.uncut[0]
        self.turns = dict(re.findall(r"Piece (.) has \d+ cells, and (.*?)\.", "".join(words)))

        owners = {cell: letter for letter, cells in self.key[0].items() for cell in cells}
        turned_count = sum(CLOCKWISE_TURNS[advice] > 0 for advice in self.turns.values())
        self.rank = len(self.turns), turned_count, cut_length(owners), seed


def choose_sheets(count, first_seed, options, used, picks):
    chosen = [Sheet(seed, options) for seed in picks]
    taken = set(map(outline, used)) | {outline(sheet.cape) for sheet in chosen}
    for seed in itertools.count(first_seed):
        if len(chosen) == count:
            return sorted(chosen, key=lambda sheet: sheet.rank)
        sheet = Sheet(seed, options)
        if outline(sheet.cape) not in taken:
            taken.add(outline(sheet.cape))
            chosen.append(sheet)


def check_puzzle(words, shown, sheet):
    assert words == sheet.riddle
    assert [read_cloth(figure, figure) for figure in shown] == sheet.uncut
    assert not any(map(letters, shown)), "the puzzle gives a hint"


def check_hint(words, shown, sheet):
    assert words[:-1] == [f"Piece {letter} {advice}." for letter, advice in sheet.turns.items()]
    assert words[-1].startswith("Each letter marks")
    assert [read_cloth(figure, figure) for figure in shown] == sheet.uncut
    marks = [letters(figure) for figure in shown]
    assert marks[0] == sheet.key_letters[0]
    assert [letter for letter, _ in marks[1]] == list(sheet.turns)

    # Turned as the hint says, the piece brings its marked cell onto the square's.
    for letter, advice in sheet.turns.items():
        in_cape, in_square = (
            {cell: (letter, cell) in marked for cell in shape[letter]}
            for shape, marked in zip(sheet.key, marks)
        )
        assert any(in_cape.values()), "a letter is off its piece"
        assert turned(in_cape, CLOCKWISE_TURNS[advice]) == turned(in_square, 0)


def check_key(words, shown, sheet):
    assert words == sheet.key_words
    assert [pieces(figure) for figure in shown] == sheet.key
    assert [letters(figure) for figure in shown] == sheet.key_letters


def text_boxes(text, drop, is_centered):
    """Gives the left, top, right and bottom of each line, as a wide font would set it."""
    size = int(text.get("font-size"))
    assert size >= 3 * MM, "the words are too small"
    for line in list(text) or [text]:
        width, baseline = 0.55 * size * len(line.text), drop + int(line.get("y"))
        left = int(line.get("x")) - (width / 2 if is_centered else 0)
        yield left, baseline - 0.95 * size, left + width, baseline + 0.25 * size


def row_boxes(row):
    drop, stage = drop_of(row), row.find("{*}g[@transform]")
    left, width = map(int, re.fullmatch(r"M(\d+) 0h(\d+)", row.find("{*}path").get("d")).groups())
    yield left, drop - 1, left + width, drop + 1
    for text in row.findall("{*}text"):
        yield from text_boxes(text, drop, is_centered=True)
    for text in row.findall("{*}g[@text-anchor='start']/{*}text"):
        yield from text_boxes(text, drop, is_centered=False)

    drop += drop_of(stage)
    [unit] = {grid_of(figure)[2] for figure in figures(row)}
    assert unit >= 2 * MM, "the cells are too small"
    for figure in figures(row):
        xs, ys, _ = zip(*map(box, figure.findall(".//{*}rect")))
        yield min(xs) - 2, drop + min(ys) - 2, max(xs) + unit + 2, drop + max(ys) + unit + 2


def check_layout(page):
    assert (page.get("width"), page.get("height")) == ("210mm", "297mm")
    assert page.get("viewBox") == f"0 0 {210 * MM} {297 * MM}"
    boxes = [each for row in page.findall("{*}g") for each in row_boxes(row)]
    boxes += [each for text in page.findall("{*}text") for each in text_boxes(text, 0, True)]
    for left, top, right, bottom in boxes:
        assert min(left, top, 210 * MM - right, 297 * MM - bottom) >= 10 * MM, "it's in the margin"
    for a, b in itertools.combinations(boxes, 2):
        assert a[2] < b[0] or b[2] < a[0] or a[3] < b[1] or b[3] < a[1], f"{a} overlaps {b}"


def brightness(color):
    shares = [int(color[at : at + 2], 16) / 255 for at in (1, 3, 5)]
    return 0.05 + sum(weight * share**2.2 for weight, share in zip((0.21, 0.72, 0.07), shares))


def check_contrast(page):
    darkest = min(map(brightness, {rect.get("fill") for rect in page.findall(".//{*}rect")}))
    assert darkest / brightness(page.get("fill")) >= 4.5, "a letter is faint in black and white"


def check_pages(pages, sheets):
    checks = {"Puzzle": check_puzzle, "Hint": check_hint, "Key": check_key}
    numbered = list(enumerate(sheets, 1))
    plan = [
        (noun, numbered[at : at + per_page])
        for noun, per_page in SECTIONS
        for at in range(0, len(sheets), per_page)
    ]
    for page_number, (page, (noun, entries)) in enumerate(zip(pages, plan, strict=True), 1):
        check_layout(page)
        check_contrast(page)
        heading, foot = page.findall("{*}text")
        assert heading.text == f"{noun}s" and foot.text == f"Page {page_number}"
        assert b"--" not in xml.tostring(page), "the page shows an option"
        for row, (number, sheet) in zip(page.findall("{*}g"), entries, strict=True):
            title, *words = sentences(row)
            assert title == f"{noun} {number}"
            checks[noun](words, figures(row), sheet)


def check_booklet(count, seed, options, used=(), picks=()):
    """Returns the booklet's capes."""
    command = f"--booklet {count} --seed {seed} {options}"
    if picks:
        command += f" --pick {','.join(map(str, picks))}"
    print(command, flush=True)
    with tempfile.TemporaryDirectory(dir=".") as desk:
        for name, capes in ("even", used[::2]), ("odd", used[1::2]):
            Path(desk, name).write_text("".join(f"{spell(cape)}\n" for cape in capes))
        printed = run(f"{command} --folder {desk}/book --used {desk}/even --used {desk}/odd")
        names = sorted(os.listdir(f"{desk}/book"))
        assert names == [f"page-{at + 1:02}.svg" for at in range(len(names))]
        pages = [xml.parse(f"{desk}/book/{name}").getroot() for name in names]

    sheets = choose_sheets(count, seed, options, used, picks)
    lines = [f"{at + 1} {sheet.footnote} {spell(sheet.cape)}\n" for at, sheet in enumerate(sheets)]
    assert printed == "".join(lines)
    check_pages(pages, sheets)
    return [sheet.cape for sheet in sheets]


def check_every_order(options, picks):
    booklets = set()
    for order in itertools.permutations(picks):
        with tempfile.TemporaryDirectory(dir=".") as book:
            printed = run(f"{options} --folder {book} --pick {','.join(map(str, order))}")
            booklets.add((printed, *(page.read_bytes() for page in sorted(Path(book).iterdir()))))
    assert len(booklets) == 1, "the order of the picks changes the booklet"


if __name__ == "__main__":
    # The most puzzles, at the size where capes repeat most.
    capes = check_booklet(60, -5, "--size 5")
    mirrored = [{(y, x): color for (x, y), color in cape.items()} for cape in capes]
    used = [turned(cape, at % 4) for at, cape in enumerate(mirrored)]
    check_booklet(5, -5, "--size 5 --pieces 2", used)

    # Picks before, among and after the seeds that fill the rest. Seed 6 has seed 1's cape.
    check_booklet(9, 1, "--size 5 --pieces 2 --hole no", picks=[203, 6, -3, 2])
    check_booklet(3, 1, "--size 6", picks=[40, 17, 203])
    check_every_order("--booklet 6 --seed 1 --size 5 --pieces 2 --hole no", [203, 6, -3, 2])

    # The largest size. Seed 8's cape has 30 rows, as many as any of the first 240 seeds'.
    check_booklet(3, 6, "--size 16")
