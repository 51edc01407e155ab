// What the pictures of the ring and of the sums both go by.
import extra/tui { Color, Style }
import ./board { Board }

// A position, with the seat and the product that are being looked at.
pub data Scene { board: read Board, seat: Size, row: Size? }

const row_colors = [Color.cyan, Color.magenta, Color.numbered(215), Color.numbered(111)]

pub const faint = Style { dim: true }
pub const good = Style { color: :green, bold: true }
pub const doubtful = Style { color: :yellow, bold: true }
pub const bad = Style { color: :red, bold: true }
pub const tile = Style { color: :black, background: :numbered(223), bold: true }

// A product and its pointer share a color.
pub fn row_style(row: Size) -> Style { Style { color: row_colors[row % row_colors.size] } }
