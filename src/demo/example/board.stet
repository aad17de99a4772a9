// A departure board, redrawn from nothing in every frame.

import flipdot { Bitmap, Font, Rect, classic_font }
import ./flights { Airline, Flight, clock_time, minutes_between_flights, minutes_in_day, timetable }
import ./row { Row, blink_gate, panel_width, row_height }

pub const frames_per_minute = 30
const opening_minute = 9 * 60 + 4

const banner_height = 13

const notice =
  "Keep your bags with you at all times  ***  Gates close ten minutes before departure  ***  "

pub type Board {
  pub readonly dots: Bitmap,
  panels: Size,
  rows: Size,
  font: Font,
  icons: List<Bitmap>,
  flights: List<Flight>,
  times: List<Text>,  // "09:04", for each minute of the day
  notice: Bitmap,
}

// Returns a board with panels side by side, each of which lists `rows` flights.
pub fn Board.new(panels: Size, rows: Size) -> Board {
  font = classic_font()
  Board {
    dots: Bitmap(panels * panel_width, rows * row_height + 2 * banner_height),
    panels,
    rows,
    icons: Airline.all.map(airline => airline.icon()),
    flights: timetable(),
    times: List.filled_by(minutes_in_day, minute => clock_time(minute)),
    notice: font.render(notice),
    font,
  }
}

// 240 by 96 dots, which fit in a terminal.
pub fn Board.small() -> Board { Board(1, 7) }

// 960 by 346 dots, which list 128 flights.
pub fn Board.large() -> Board { Board(4, 32) }

pub fn Board.compose(edit self, frame: Size) {
  claim never allocates
  claim never frees

  now = (opening_minute + frame / frames_per_minute) % minutes_in_day
  @dots.fill(@dots.bounds(), :clear)
  @draw_heading(now)
  next = now.ceil_div(minutes_between_flights)
  for place in 0..@panels * @rows {
    x = place / @rows * panel_width
    y = banner_height + place % @rows * row_height
    @draw_flight((next + place) % @flights.size, x, y, now, frame)
  }

  @draw_notice(frame)
}

fn Board.draw_heading(edit self, now: Int) {
  banner = Rect(0, 0, @dots.width, banner_height - 2)
  title = "D E P A R T U R E S"
  @font.draw(edit @dots, title, 3, 2)

  // Painting the title over itself, one dot to the right, makes it bold.
  @dots.blit_within(Rect(3, 2, @font.width_of(title), @font.height), 4, 2, :paint)
  @font.draw(edit @dots, @times[now], banner.width - @font.width_of(@times[now]) - 2, 2)
  @dots.fill(banner, :invert)
}

fn Board.draw_flight(edit self, index: Size, x: Int, y: Int, now: Int, frame: Size) {
  flight = @flights[index]
  status = flight.status(now)
  row = Row {
    icon: @icons[Int(flight.airline)],
    flight,
    time: @times[flight.minute],
    shows_gate: status != :canceled,
    status: status.label,
  }

  row.draw(edit @dots, @font, x, y)
  if status == :boarding { blink_gate(edit @dots, x, y, frame) }

  // A flight slides off the board during the minute in which it leaves.
  if flight.minute == now {
    distance = frame % frames_per_minute * panel_width / frames_per_minute
    @dots.scroll(Rect(x, y, panel_width, row_height), distance, 0)
  }
}

fn Board.draw_notice(edit self, frame: Size) {
  top = @dots.height - banner_height
  @dots.fill(Rect(0, top + 1, @dots.width, 1), :set)
  @dots.tile(@notice, Rect(0, top + 4, @dots.width, @notice.height), -frame, top + 4)
}
