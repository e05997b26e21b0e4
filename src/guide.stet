// What a newcomer needs to know to read the steps. test/hints.py checks that each example follows.
import ./board { Grid }

data Examples {
  sides: Str,
  dots: Str,
  count: Str,
  closing: Str,
  corners: Str,
  chain: Str,
  what_if: Str,
}

pub fn guide(grid: Grid) -> Text {
  examples = match grid {
    :square => on_squares()
    :honeycomb => on_honeycombs()
  }

  """
    One Loop Around Numbers: the steps

    Stuck? On the page of hints, find the lowest-numbered edge that you haven't
    decided, and look around it. Read that step here only if you're still stuck.

    NAMES

    An edge joins two neighboring dots. It's a "line" if the loop uses it, and a
    "cross" if the loop doesn't.

    Rows count from the top, and cells from their own row's left, both from 1. So
    r2c3 is the third cell of the second row. An edge is named as a side of either
    of its cells, so r2c3 right and r2c4 left are the same edge.

    {examples.sides}

    KINDS

    A step gives its kind and the numbered cells that it relies on, and after the
    colon, what it decides. It also relies on all of the steps before it. The
    simplest kinds come first here. The examples aren't from your puzzles.

    "dots": Every dot has two lines or none. The step lists all that this decides,
    in the order that it follows.
    {examples.dots}

    "count": One number tells how many of its own sides are lines.
    {examples.count}

    "loop": There's only one loop. So a line mustn't close it while another line
    would be left out, or while the number that's named wouldn't be met. And once
    it's finished, every other edge is a cross.
    {examples.closing}

    "corners": One number is read together with the dots at its corners, each of
    which needs two lines or none.
    {examples.corners}

    "chain" (from medium up): What a number says about the two sides at a corner is
    carried across that dot, to the next number or to the edges beyond.
    {examples.chain}

    "what if" (hard and expert): Suppose one edge, and follow the indented steps to
    something impossible. Then that edge must be the other way. The indented edges
    were only supposed, so don't keep them.
    {examples.what_if}

    THE PUZZLES

    """
}

fn on_squares() -> Examples {
  Examples {
    sides: """
                top
              +------+
         left | r2c3 | right
              +------+
               bottom
      """,
    dots: """
        Say r1c1 top is a line. The dot in the board's corner needs a second one.
          dots: line r1c1 left
      """,
    count: """
        Say r2c2 is a 1, and its top is a line. It can have no more.
          count r2c2: cross r2c2 right, cross r2c2 bottom, cross r2c2 left
      """,
    closing: """
        Say r2c2 has lines on every side but its left, and there's a line elsewhere.
          loop: cross r2c2 left
      """,
    corners: """
        Say r1c1 is a 3. In the board's corner, its two sides are both lines or both
        crosses, and two crosses would leave it too few.
          corners r1c1: line r1c1 top, line r1c1 left
      """,
    chain: """
        Say r2c2 is a 1 with crosses on its top and left, and r3c3 is a 1 too. The
        first sends a line to the dot that they share, which must go on along r3c3.
          chain r2c2 r3c3: cross r3c3 right, cross r3c3 bottom
      """,
    what_if: """
        Say r2c2 and r2c3 are both 3s.
          what if cross r2c2 left: line r2c2 left
              count r2c2: line r2c2 top, line r2c2 right, line r2c2 bottom
              dots: cross r2c3 top, cross r2c3 bottom
              count r2c3: impossible
      """,
  }
}

fn on_honeycombs() -> Examples {
  Examples {
    sides: """
         upper-left  /  \\  upper-right
               left |r2c3| right
         lower-left  \\  /  lower-right

      Every second row is one cell shorter. Its cells lie half a cell to the right of
      the columns' labels on the page of hints.
      """,
    dots: """
        Say r1c2 upper-left is a line. The dot at its top needs a second one.
          dots: line r1c2 upper-right
      """,
    count: """
        Say r2c2 is a 4, with crosses on its left and right. It needs all the rest.
          count r2c2: line r2c2 upper-right, line r2c2 lower-right, line r2c2 lower-left, line r2c2 upper-left
      """,
    closing: """
        Say r2c2 has lines on every side but its left, and there's a line elsewhere.
          loop: cross r2c2 left
      """,
    corners: """
        Say r1c2 is a 5. At its top dot, its two sides are both lines or both crosses,
        and two crosses would leave it too few.
          corners r1c2: line r1c2 upper-right, line r1c2 upper-left
      """,
    chain: """
        Say r2c2 is a 5, and r2c3 is a 1. The 5 has a line at each dot that they
        share. Without their shared side, both would go on along r2c3, one too many.
          chain r2c2 r2c3: line r2c2 right
      """,
    what_if: """
        Say r2c2 and r2c3 are both 5s.
          what if cross r2c2 left: line r2c2 left
              count r2c2: line r2c2 upper-right, line r2c2 right, line r2c2 lower-right
              dots: cross r2c3 upper-left, cross r2c3 lower-left
              count r2c3: impossible
      """,
  }
}
