// Sets the riddle and its key on an SVG page.
import markup
import ./figures { Block, ink, page_width }
import ./grid
import ./moves { Turn }
import ./puzzles { Puzzle }

pub type Sheet = puzzle | key | both

const middle = page_width / 2

pub fn draw(sheet: Sheet, puzzle: Puzzle, footnote: Str) -> Text {
  body = match sheet {
    :puzzle => riddle(puzzle)
    :key => key(puzzle)
    :both => riddle(puzzle) + [fold_line()] + key(puzzle)
  }

  page(
    [space(36), words("Cut the Cape, Make a Square", 34), space(8)]
      + body
      + [words(footnote, 12), space(24)]
  )
}

fn riddle(puzzle: Puzzle) -> List<Block> {
  remnant = if puzzle.is_striped { "a striped remnant" } else { "an odd remnant" }
  hole = if grid.hole_count(puzzle.cape) > 0 { " with a hole in it" } else { "" }
  count = if puzzle.pieces.size == 2 { "two" } else { "three" }
  stripes = if puzzle.is_striped { " The stripes must line up." } else { "" }
  [
    words("A tailor has {remnant}{hole}, and needs a square, {puzzle.side} by {puzzle.side}."),
    words("How can it be cut along the grid into just {count} pieces that make the square?"),
    words("Pieces may be turned, but not flipped over.{stripes}"),
    space(32),
    figures.uncut(puzzle),
    space(36),
  ]
}

fn key(puzzle: Puzzle) -> List<Block> {
  var blocks: List<Block> = [words("The Key", 24), space(20), figures.in_pieces(puzzle), space(24)]
  for at, piece in puzzle.pieces {
    letter = figures.markings[at].letter
    blocks.push(
      words("Piece {letter} has {piece.in_square.size} cells, and {way_back(piece.move.turn)}.")
    )
  }

  blocks + [space(24)]
}

// A move takes a piece from the square to the cape, and the solver goes the other way.
table way_back(turn: Turn) -> Str {
  :unturned       => "stays the same way up"
  :quarter        => "takes a quarter turn counterclockwise"
  :half           => "takes a half turn"
  :three_quarters => "takes a quarter turn clockwise"
}

fn space(height: Int) -> Block { Block { svg: "", height } }

fn words(text: Str, size: Int = 18) -> Block {
  Block {
    svg: "<text x='{middle}' y='{size}' font-size='{size}'>{text}</text>",
    height: size * 3 / 2,
  }
}

fn fold_line() -> Block {
  Block { svg: "<path d='M0 8h{page_width}' stroke='{ink}' stroke-dasharray='8 6'/>", height: 36 }
}

// Stacks the blocks from the top down.
fn page(blocks: [Block]) -> Text {
  var placed = List<Html>(), height = 0
  for block in blocks {
    if not block.svg.text().is_empty() {
      placed.push("<g transform='translate(0 {height})'>{block.svg}</g>\n")
    }

    height += block.height
  }

  svg: Html = """
    <svg xmlns="http://www.w3.org/2000/svg" width="{page_width}" height="{height}"
      viewBox="0 0 {page_width} {height}" fill="{ink}" font-family="Georgia, serif" text-anchor="middle">
    <rect width="{page_width}" height="{height}" fill="#fffdf7"/>
    {placed}</svg>
    """
  "{svg.text()}\n"
}
