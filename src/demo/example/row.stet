// One flight's row of a board.

import flipdot { Bitmap, Font, Rect }
import ./flights { Flight }

pub const panel_width = 240
pub const row_height = 10
pub const frames_per_blink = 8

// Where each column starts, from the row's left edge.
const icon_x = 3
const number_x = 16
const time_x = 51
const city_x = 83
const gate_x = 158
const status_x = 182

const city_width = 70
const gate_width = 19

// What a row shows. It only borrows its parts, so making one allocates nothing.
pub data Row { icon: read Bitmap, flight: read Flight, time: Str, shows_gate: Bool, status: Str }

// Draws the row with its top left corner at (x, y).
pub inline fn Row.draw(self, edit dots: Bitmap, font: Font, x: Int, y: Int) {
  top = y + 1
  city = Rect(x + city_x, y, city_width, row_height)
  dots.draw(@icon, x + icon_x, top)
  font.draw(edit dots, @flight.number, x + number_x, top)
  font.draw(edit dots, @time, x + time_x, top)
  font.draw_clipped(edit dots, @flight.city, city, city.x, top)
  if @shows_gate { font.draw(edit dots, @flight.gate, x + gate_x, top) }
  font.draw(edit dots, @status, x + status_x, top)
}

// In half of the frames, flips the gate of the row at (x, y) and a margin on its left.
pub inline fn blink_gate(edit dots: Bitmap, x: Int, y: Int, frame: Size) {
  margin = 2
  if frame / frames_per_blink % 2 == 0 {
    dots.fill(Rect(x + gate_x - margin, y, margin + gate_width, row_height - 1), :invert)
  }
}
