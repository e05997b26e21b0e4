// Draws pages of puzzles, their keys and their hints, as SVG.
import markup
import ./board { Board, Point, cell_width }
import ./fence { Fence }
import ./hint_map
import ./layout { Layout, Place, margin, page_height, page_width }
import ./puzzle { Puzzle }
import ./solver { Clues, Level }

const narrowest_caption = 460
const backdrop_border = 22  // This is in a board's units.

// The puzzles that share a page. The first of them has the number `first_number`.
pub data Page { number: Int, first_number: Int, layout: Layout, puzzles: List<Puzzle>, seed: Int }

// The kinds of page, with the words at the top of each and the two lines at its foot.
table Kind | subtitle: Str | advice: Str    | legend: Str {
  puzzles  | "Puzzles"     | puzzles_advice | numbers_legend
  keys     | "Keys"        | keys_advice    | numbers_legend
  hints    | "Hints"       | hints_advice   | steps_legend
}

const puzzles_advice =
  "Join neighboring dots into one closed loop that never branches or touches itself."

const keys_advice = "The inside of each loop is shaded."
const hints_advice = "Find the lowest-numbered edge that you haven't decided. Read that step only if you're still stuck."
const numbers_legend = "Each number tells how many sides of its cell the loop uses."
const steps_legend = "Small numbers are steps. r2c3 is row 2, third cell from that row's left."

pub fn Page.puzzles_svg(self) -> Text {
  // A key's loop is never drawn on a page of puzzles.
  claim shaded_fence never called

  @document(:puzzles, (index, _) => {
    puzzle = @puzzles[index]
    blank_board(puzzle.board) + [numbers(puzzle.board, puzzle.clues)]
  })
}

pub fn Page.keys_svg(self) -> Text {
  @document(:keys, (index, _) => {
    puzzle = @puzzles[index]
    blank_board(puzzle.board)
      + [shaded_fence(puzzle.board, puzzle.fence), numbers(puzzle.board, puzzle.clues)]
  })
}

// For each puzzle, `step_numbers` has the step that decides each edge.
pub fn Page.hints_svg(self, step_numbers: [List<Int>]) -> Text {
  require step_numbers.size == @puzzles.size

  // A key's loop is never drawn on a page of hints.
  claim shaded_fence never called

  @document(:hints, (index, cell_size) => {
    board = @puzzles[index].board
    [
      backdrop(board, hint_map.border(cell_size)),
      guides(board),
      dots(board),
      numbers(board, @puzzles[index].clues),
      hint_map.tags(board, step_numbers[index]),
      hint_map.labels(board, cell_size),
    ]
  })
}

// `draw` is given a puzzle's index and its cells' width on paper, and draws in the board's own
// units.
fn Page.document(self, kind: Kind, draw: fn(Int, Int) -> List<Html>) -> Text {
  var figures = List<Html>()
  for index, puzzle in @puzzles {
    place = @layout.place(puzzle.board.extent(), index)
    figures.push(caption(@first_number + index, puzzle, place))
    figures.push(figure(draw(index, place.cell_size), place))
  }

  right = page_width - margin
  bottom = page_height - margin
  document: Html = """
    <svg xmlns='http://www.w3.org/2000/svg' width='{page_width / 10}mm' height='{page_height / 10}mm' viewBox='0 0 {page_width} {page_height}' font-family='Helvetica, Arial, sans-serif' fill='#1d2733'>
    {print_style()}
    <rect width='{page_width}' height='{page_height}' fill='#fff'/>
    <text x='{margin}' y='{margin + 50}' font-size='64' font-weight='bold'>One Loop Around Numbers</text>
    <text x='{right}' y='{margin + 50}' font-size='40' text-anchor='end'>{kind.subtitle}, page {@number}</text>
    <line x1='{margin}' y1='{margin + 85}' x2='{right}' y2='{margin + 85}' stroke='#1d2733' stroke-width='3'/>
    {figures}<g font-size='32' fill='#5b6672'>
    <text x='{margin}' y='{bottom - 22}'>{kind.advice}</text>
    <text x='{margin}' y='{bottom + 22}'>{kind.legend}</text>
    <text x='{right}' y='{bottom + 22}' text-anchor='end'>Seed {@seed}</text>
    </g>
    </svg>

    """
  document.xml()
}

// A page has its own margins. Without this, a browser adds more, and shrinks the page to fit.
fn print_style() -> Html {
  // An Html literal can't have a style inside an SVG. This one holds no data, so it's safe.
  markup.any_html(`<style>@page { margin: 0 }</style>`)
}

// The puzzle's number, and its grade in words and as a row of pips.
fn caption(number: Int, puzzle: Puzzle, place: Place) -> Html {
  width = puzzle.board.extent().x * place.cell_size / cell_width
  overhang = max(narrowest_caption - width, 0) / 2
  (left, right) = (place.left - overhang, place.left + width + overhang)
  baseline = place.top - 54
  var pips = List<Html>()
  for level in Level.all {
    x = right - 9 - 26 * (Level.all.size - 1 - Int(level))
    fill = if Int(level) <= Int(puzzle.grade) { "#1d2733" } else { "#fff" }
    pips.push("<circle cx='{x}' cy='{baseline - 12}' r='8' fill='{fill}'/>")
  }

  """
    <g class='caption' font-size='36'>
    <text x='{left}' y='{baseline}' font-weight='bold'>No. {number}</text>
    <text x='{right - 114}' y='{baseline}' text-anchor='end'>{puzzle.grade.name}</text>
    <g stroke='#1d2733' stroke-width='2'>{pips}</g>
    </g>

    """
}

fn figure(layers: [Html], place: Place) -> Html {
  scale = F64(place.cell_size) / F64(cell_width)
  "<g class='board' transform='translate({place.left} {place.top}) scale({scale})'>\n{layers}</g>\n"
}

// The layers that lie under a puzzle's numbers, and under its key's loop.
fn blank_board(board: Board) -> List<Html> {
  var layers: List<Html> = [backdrop(board, backdrop_border)]
  if board.grid == :honeycomb { layers.push(guides(board)) }
  layers.push(dots(board))
  layers
}

// Without it, the dots of boards that are side by side look like one board.
fn backdrop(board: Board, border: Int) -> Html {
  extent = board.extent()
  (width, height) = (extent.x + 2 * border, extent.y + 2 * border)
  "<rect x='{-border}' y='{-border}' width='{width}' height='{height}' rx='16' fill='#f6f5f0'/>\n"
}

// From dots alone it's hard to see which six make a hexagon, or which edge a tag is on.
fn guides(board: Board) -> Html {
  path = board.edges
    .map(edge => "M{pair(board.dots[edge.from].at)}L{pair(board.dots[edge.to].at)}")
    .join("")
  "<path d='{path}' fill='none' stroke='#d8dadb' stroke-width='2'/>\n"
}

fn dots(board: Board) -> Html {
  var circles = List<Html>()
  for dot in board.dots {
    circles.push("<circle cx='{dot.at.x}' cy='{dot.at.y}' r='4.5'/>")
  }

  "<g fill='#9aa3ad'>{circles}</g>\n"
}

// One polygon is both the fence and its shading, so the two can't disagree.
fn shaded_fence(board: Board, fence: Fence) -> Html {
  points = fence.dots.map(dot => pair(board.dots[dot].at)).join(" ")
  "<polygon points='{points}' fill='#bfdfd1' stroke='#1c5c4a' stroke-width='10' stroke-linejoin='round'/>\n"
}

fn numbers(board: Board, clues: Clues) -> Html {
  var texts = List<Html>()
  for index, cell in board.cells {
    number = clues[index] else continue

    // The baseline is lowered by half a digit, since not every viewer knows `dominant-baseline`.
    texts.push("<text x='{cell.center.x}' y='{cell.center.y + 18}'>{number}</text>")
  }

  "<g font-size='50' text-anchor='middle'>{texts}</g>\n"
}

fn pair(point: Point) -> Text { "{point.x},{point.y}" }
