import ./board { Board, Grid }

fn per_page(columns: Int, rows: Int, count: Int) -> Int {
  Layout.choose(Board(:square, columns, rows).extent(), count).capacity()
}

test "small boards share a page, and large or lone ones don't" {
  expect per_page(7, 7, 100) == 6
  expect per_page(7, 7, 4) == 4
  expect per_page(7, 7, 1) == 1
  expect per_page(10, 10, 100) == 4
  expect per_page(18, 10, 100) == 2
  expect per_page(30, 30, 100) == 1
}

type Side = Int where 4 <= it <= 30
type Count = Int where 1 <= it <= 7

test "boards and their captions stay inside the margins, and never overlap" (
  grid: Grid,
  columns: Side,
  rows: Side,
  count: Count,
) {
  extent = Board(grid, columns, rows).extent()
  layout = Layout.choose(extent, count)
  places = List.filled_by(layout.capacity(), index => layout.place(extent, index))
  for index, place in places {
    width = extent.x * place.cell_size / 100
    height = extent.y * place.cell_size / 100 + caption_height
    expect place.cell_size >= 60
    expect margin <= place.left <= page_width - margin - width
    expect margin + header_height
      <= place.top - caption_height
      <= page_height - margin - footer_height - height
    expect places[..index].all(other => {
      (other.left - place.left).abs() > width or (other.top - place.top).abs() > height
    })
  }
}
