// Where the puzzles go on a page. Lengths are in tenths of a millimeter.
import ./board { Point, cell_width }

// The page is as wide as A4 and as tall as US Letter, so it prints on either at full size.
pub const page_width = 2100
pub const page_height = 2790
pub const margin = 150
pub const header_height = 140
pub const footer_height = 110
pub const caption_height = 90

const gap = 130
const comfortable_cell = 80  // There's room for a pencil in a cell this wide.
const largest_cell = 160

pub data Layout { columns: Int, rows: Int }

// The top left of one board on the page, and the width of its cells there. Its caption goes above.
pub data Place { left: Int, top: Int, cell_size: Int }

const roomiest_first = [
  Layout { columns: 1, rows: 1 },
  Layout { columns: 1, rows: 2 },
  Layout { columns: 2, rows: 1 },
  Layout { columns: 2, rows: 2 },
  Layout { columns: 2, rows: 3 },
]

// Puts as many of `count` boards on a page as can be solved there in comfort.
pub fn Layout.choose(extent: Point, count: Int) -> Layout {
  roomiest_first
      .filter(layout => layout.cell_size(extent) >= comfortable_cell)
      .min_by(
        layout => (-min(layout.capacity(), count), -layout.cell_size(extent), layout.capacity())
      )
    else roomiest_first[0]
}

pub fn Layout.capacity(self) -> Int { @columns * @rows }

// Centers a board in its share of the page. The shares are numbered in reading order.
pub fn Layout.place(self, extent: Point, index: Int) -> Place {
  require 0 <= index < @capacity()

  cell_size = @cell_size(extent)
  spare_width = @share_width() - extent.x * cell_size / cell_width
  spare_height = @share_height() - caption_height - extent.y * cell_size / cell_width
  share_left = margin + index % @columns * (@share_width() + gap)
  share_top = margin + header_height + index / @columns * (@share_height() + gap)
  Place {
    left: share_left + spare_width / 2,
    top: share_top + caption_height + spare_height / 2,
    cell_size,
  }
}

fn Layout.cell_size(self, extent: Point) -> Int {
  by_width = @share_width() * cell_width / extent.x
  by_height = (@share_height() - caption_height) * cell_width / extent.y
  min(min(by_width, by_height), largest_cell)
}

fn Layout.share_width(self) -> Int { (page_width - 2 * margin + gap) / @columns - gap }

fn Layout.share_height(self) -> Int {
  (page_height - 2 * margin - header_height - footer_height + gap) / @rows - gap
}
