// Draws what a page of hints adds to a board. This is given neither the key nor what a step
// decides, so it can't show the answer. Lengths are in the board's units, unless they're said to be
// on paper.
import markup
import ./board { Board, cell_width }

// On paper, in tenths of a millimeter. The labels have to fit under a caption, and inside what a
// printer can reach of the page's margin.
const border_on_paper = 44
const label_on_paper = 20
const clearance_on_paper = 7

const largest_label = 26
const tag_height = 21

// At 25, the type is 2 mm in a cell of 8 mm. Three such digits just fit between a honeycomb's dots,
// and only the largest boards have a thousand steps.
table font_size(step: Int) -> Int {
  ..=999 => 25
  else   => 19
}

table tag_width(step: Int) -> Int {
  ..=9    => 22
  10..=99 => 34
  else    => 44
}

fn in_board_units(on_paper: Int, cell_size: Int) -> Int {
  (on_paper * cell_width).ceil_div(cell_size)
}

// Returns how far the labels may reach beyond the board.
pub fn border(cell_size: Int) -> Int { in_board_units(border_on_paper, cell_size) }

// Puts each edge's step on a tag at its middle. Being small, italic and tagged, a step looks unlike
// a puzzle's number without any help from color.
pub fn tags(board: Board, step_numbers: [Int]) -> Html {
  require step_numbers.size == board.edges.size

  var tags = List<Html>(), texts = List<Html>()
  for index, edge in board.edges {
    (from, to) = (board.dots[edge.from].at, board.dots[edge.to].at)
    (x, y) = (F64(from.x + to.x) / 2.0, F64(from.y + to.y) / 2.0)

    // A tag lies along a slanted edge, or a honeycomb's would run together in rows.
    turn = "rotate({30 * ((to.x - from.x) * (to.y - from.y)).sign()} {x} {y})"
    step = step_numbers[index]
    (width, size) = (tag_width(step), font_size(step))
    (left, top) = (x - F64(width) / 2.0, y - F64(tag_height) / 2.0)
    baseline = y + (F64(size) * 0.36).round()
    tags.push(
      "<rect x='{left}' y='{top}' width='{width}' height='{tag_height}' rx='7' transform='{turn}'/>"
    )
    texts.push("<text x='{x}' y='{baseline}' font-size='{size}' transform='{turn}'>{step}</text>")
  }

  """
    <g class='tags' fill='#d5e3f3'>{tags}</g>
    <g class='steps' fill='#123c78' font-style='italic' text-anchor='middle'>{texts}</g>

    """
}

// Names the rows down the left, and the columns along the top.
pub fn labels(board: Board, cell_size: Int) -> Html {
  clearance = in_board_units(clearance_on_paper, cell_size)
  size = min(in_board_units(label_on_paper, cell_size), largest_label)
  past_tag = tag_height / 2 + 4
  var rows = List<Html>(), columns = List<Html>()
  for cell in board.cells {
    if cell.column == 1 {
      // Only an indented row has room for its label beside its first tag. Others go just above it.
      baseline = cell.center.y + if cell.center.x > cell_width / 2 { size / 3 } else { -past_tag }
      rows.push("<text x='{-clearance}' y='{baseline}'>r{cell.row}</text>")
    }

    if cell.row == 1 {
      columns.push("<text x='{cell.center.x}' y='{-past_tag}'>c{cell.column}</text>")
    }
  }

  """
    <g class='labels' font-size='{size}' fill='#4a5561'><g text-anchor='end'>{rows}</g><g text-anchor='middle'>{columns}</g></g>

    """
}
