// Sets the riddle and its key on an SVG page.
import markup
import ./figures { Block, Frame, ink }
import ./puzzles { Puzzle }
import ./sentences

pub type Sheet = puzzle | key | both

const page_width = 800
const middle = page_width / 2
const margin = 60
const frame = Frame { left: margin, width: page_width - 2 * margin, height: 380 }

pub fn draw(sheet: Sheet, puzzle: Puzzle, footnote: Str) -> Text {
  body = match sheet {
    :puzzle => riddle(puzzle)
    :key => key(puzzle)
    :both => riddle(puzzle) + [fold_line()] + key(puzzle)
  }

  page(
    [space(36), words("Cut the Cape, Make a Square", 34), space(8)]
      + body
      + [words(footnote, 12), space(24)]
  )
}

fn riddle(puzzle: Puzzle) -> List<Block> {
  sentences.riddle(puzzle).map(sentence => words(sentence))
    + [space(32), figures.uncut(puzzle, frame), space(36)]
}

fn key(puzzle: Puzzle) -> List<Block> {
  [words("The Key", 24), space(20), figures.in_pieces(puzzle, frame), space(24)]
    + sentences.key(puzzle).map(sentence => words(sentence))
    + [space(24)]
}

fn space(height: Int) -> Block { Block { svg: "", height } }

fn words(text: Str, size: Int = 18) -> Block {
  Block {
    svg: "<text x='{middle}' y='{size}' font-size='{size}'>{text}</text>",
    height: size * 3 / 2,
  }
}

fn fold_line() -> Block {
  Block { svg: "<path d='M0 8h{page_width}' stroke='{ink}' stroke-dasharray='8 6'/>", height: 36 }
}

// Stacks the blocks from the top down.
fn page(blocks: [Block]) -> Text {
  var placed = List<Html>(), height = 0
  for block in blocks {
    if not block.svg.text().is_empty() {
      placed.push("<g transform='translate(0 {height})'>{block.svg}</g>\n")
    }

    height += block.height
  }

  svg: Html = """
    <svg xmlns="http://www.w3.org/2000/svg" width="{page_width}" height="{height}"
      viewBox="0 0 {page_width} {height}" fill="{ink}" font-family="Georgia, serif" text-anchor="middle">
    <rect width="{page_width}" height="{height}" fill="#fffdf7"/>
    {placed}</svg>
    """
  "{svg.text()}\n"
}
