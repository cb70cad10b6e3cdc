// Sets a booklet's puzzles, hints and keys on A4 pages.
import markup
import unicode/wrapping
import ./figures { Block, Frame, ink }
import ./puzzles { Puzzle }
import ./sentences

table Section | heading: Str | noun: Str | per_page: Int {
  puzzles     | "Puzzles"    | "Puzzle"  | 2
  hints       | "Hints"      | "Hint"    | 4
  keys        | "Keys"       | "Key"     | 4
}

// Lengths are in sixths of a millimeter.
const mm = 6
const width = 210 * mm
const height = 297 * mm

// That's a millimeter more than has to stay clear, for the thickness of the lines.
const margin = 11 * mm
const inner_width = width - 2 * margin

// The rows share what's left between the heading and the page number.
const rows_top = 21 * mm
const rows_height = 260 * mm
const padding = 2 * mm

// Returns each page's SVG. The puzzles are numbered from 1, in the order given.
pub fn draw(puzzles: [Puzzle]) -> List<Text> {
  var pages = List<Text>()
  for section in Section.all {
    rows = List.filled_by(puzzles.size, at => section.row(at + 1, puzzles[at]))
    for page_rows in rows.chunks(section.per_page) {
      pages.push(section.page(pages.size + 1, page_rows))
    }
  }

  pages
}

fn Section.row_height(self) -> Int { rows_height / @per_page }

fn Section.row(self, number: Int, puzzle: Puzzle) -> Html {
  title = "{@noun} {number}"
  room = @row_height()
  match self {
    :puzzles =>
      words_above(title, sentences.riddle(puzzle), room, frame => figures.uncut(puzzle, frame))
    :hints =>
      words_beside(title, sentences.hint(puzzle), room, frame => figures.hint(puzzle, frame))
    :keys =>
      words_beside(title, sentences.key(puzzle), room, frame => figures.in_pieces(puzzle, frame))
  }
}

fn words_above(title: Str, words: [Text], room: Int, figure: fn(Frame) -> Block) -> Html {
  var lines: List<Html> = [centered(title, 9 * mm, 32)], y = 10 * mm
  for sentence in words {
    y += 6 * mm
    lines.push(centered(sentence, y, 24))
  }

  top = y + 6 * mm
  frame = Frame { left: margin, width: inner_width, height: room - top - 2 * padding }
  "{lines}{place(figure(frame), frame, top)}"
}

// This leaves the figure the row's whole height, which a tall cape of size 16 needs.
fn words_beside(title: Str, words: [Text], room: Int, figure: fn(Frame) -> Block) -> Html {
  // That many characters fit the column even in a wide font.
  column = 56 * mm
  max_characters = 30.0

  var y = 9 * mm
  var texts: List<Html> = ["<text x='{margin}' y='{y}' font-size='28'>{title}</text>\n"]
  for sentence in words {
    var lines = List<Html>()
    y += padding
    for line in wrapping.at_spaces(sentence, max_characters, word => F64(word.size)) {
      y += 25
      lines.push("<tspan x='{margin}' y='{y}'>{line}</tspan> ")
    }

    texts.push("<text font-size='19'>{lines}</text>\n")
  }

  frame = Frame { left: margin + column, width: inner_width - column, height: room - 2 * padding }
  "<g text-anchor='start'>{texts}</g>\n{place(figure(frame), frame, padding)}"
}

// Puts a figure midway down its frame, which begins at `top`.
fn place(figure: Block, frame: Frame, top: Int) -> Html {
  "<g transform='translate(0 {top + (frame.height - figure.height) / 2})'>{figure.svg}</g>"
}

fn centered(text: Str, baseline: Int, size: Int) -> Html {
  "<text x='{width / 2}' y='{baseline}' font-size='{size}'>{text}</text>\n"
}

fn Section.page(self, number: Int, rows: [Html]) -> Text {
  var placed = List<Html>()
  for at, row in rows {
    placed.push("""
      <g class="row" transform="translate(0 {rows_top + at * @row_height()})">
      <path d="M{margin} 0h{inner_width}" stroke="{ink}" stroke-width="1"/>
      {row}</g>

      """)
  }

  // Letters take this fill and the grid this stroke width, so both show on a dark stripe in gray.
  svg: Html = """
    <svg xmlns="http://www.w3.org/2000/svg" width="{width / mm}mm" height="{height / mm}mm"
      viewBox="0 0 {width} {height}" fill="#000000" stroke-width="1.5"
      font-family="Georgia, serif" text-anchor="middle">
    <rect width="{width}" height="{height}" fill="#ffffff"/>
    {centered(@heading, margin + 40, 42)}{placed}{centered("Page {number}", height - margin - 2, 19)}</svg>
    """
  "{svg.text()}\n"
}
