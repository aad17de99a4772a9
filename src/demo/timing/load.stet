// The load that the package is tuned on: a busy board of 960 by 346 dots, which uses every kind of
// drawing in every frame.

import flipdot { Bitmap, Font, Op, Rect, classic_font }
import ../example/flights { Airline, Flight, Status, clock_time, timetable }
import ../example/row { Row, blink_gate, panel_width, row_height }
import ./flips { Flips }

const width = panels * panel_width
const height = 346
const panels = 4
const rows = 30
const heading_height = 22
const first_row = heading_height + 2

const frames_per_flight = 150

// Most have accents, and some are too long for their column.
pub const cities: List<Text> = [
  "Amsterdam",
  "Bogotá",
  "São Tomé",
  "Düsseldorf",
  "Oslo",
  "Málaga",
  "Montréal",
  "Jyväskylä",
  "Reykjavík",
  "São Paulo",
  "Zürich",
  "Cairo",
  "Asunción",
  "Mönchengladbach",
  "A Coruña",
  "Tokyo",
  "San José",
  "Santiago de Querétaro",
  "Malmö",
]

const notice = "Keep your bags with you at all times  ***  Gates close ten minutes before each flight departs  ***  "

type Listing { flight: Flight, time: Text, status: Status }

type Scene {
  font: Font,
  large_font: Font,
  icons: List<Bitmap>,
  listings: List<Listing>,
  dimmer: Bitmap,
  rings: Bitmap,
  notice: Bitmap,
}

fn Scene.new() -> Scene {
  font = classic_font()
  Scene {
    large_font: font.scaled(2),
    icons: Airline.all.map(airline => airline.icon()),
    listings: listings(),
    dimmer: Bitmap.parse("#.\n.#") catch e { panic("the pattern is damaged: {e}") },
    rings: rings(),
    notice: font.render(notice),
    font,
  }
}

fn listings() -> List<Listing> {
  flights = timetable()
  List.filled_by(flights.size, i => Listing {
    flight: Flight { ..flights[i], city: cities[i * 7 % cities.size] },
    time: clock_time(flights[i].minute),
    status: Status.all[i * i % 7 % 4],
  })
}

// A large picture of oval rings.
fn rings() -> Bitmap {
  var rings = Bitmap(200, 100)
  for y in 0..100 {
    for x in 0..200 {
      distance = ((x - 100) * (x - 100) + 4 * (y - 50) * (y - 50)).isqrt()
      rings.set(x, y, distance < 100 and distance / 10 % 2 == 1)
    }
  }

  rings
}

fn row_area(place: Size) -> Rect {
  Rect(place / rows * panel_width, first_row + place % rows * row_height, panel_width, row_height)
}

fn Scene.compose(self, edit board: Bitmap, frame: Size) {
  claim never allocates
  claim never frees

  board.fill(board.bounds(), :clear)
  @large_font.draw(edit board, "Departures - Terminal 2", 4, 3)
  board.fill(Rect(0, 0, width, heading_height), :invert)

  first = frame / frames_per_flight % (@listings.size - panels * rows)
  for place in 0..panels * rows {
    Rect { x, y, .. } = row_area(place)
    Listing { flight, time, status } = @listings[first + place]
    is_canceled = place % 20 == 13
    row = Row {
      icon: @icons[Int(flight.airline)],
      flight,
      time,
      shows_gate: true,
      status: if is_canceled { "Canceled" } else { status.label },
    }

    row.draw(edit board, @font, x, y)
    if is_canceled { board.tile(@dimmer, row_area(place), 0, 0, :mask) }
    if place < 4 { blink_gate(edit board, x, y, frame) }
  }

  board.scroll(row_area(37), frame % panel_width, 0)
  last_panel = Rect(width - panel_width, first_row, panel_width, rows * row_height)
  board.scroll(last_panel, 0, -1 - frame % row_height)
  board.draw(@rings, frame * 3 % (width - 200), frame % (height - 100), Op.all[frame % 16])
  board.tile(@notice, Rect(0, height - 12, width, @notice.height), -frame, height - 12)
}

// Composes that many frames, and returns how many dots a real board would have flipped.
pub fn count_flips(frames: Size) -> Int {
  scene = Scene()
  var board = Bitmap(width, height), flips = Flips(width, height)
  for frame in 0..frames {
    scene.compose(edit board, frame)
    flips.add(board)
  }

  flips.count
}
