// A made-up day of flights. All its text is prepared here, so that drawing needs no new memory.

import flipdot { Bitmap }
import random

pub const minutes_in_day = 24 * 60
pub const minutes_between_flights = 5

// Returns a minute of the day as a clock shows it, such as "09:04".
pub fn clock_time(minute: Int) -> Text { "{(minute / 60).zero_pad(2)}:{(minute % 60).zero_pad(2)}" }

pub table Airline | code: Str | picture: Str {
  arrow           | "AW"      | "...#..... ...##.... #..###... ######### #..###... ...##.... ...#....."
  gull            | "GU"      | "##.....## .###.###. ..#####.. ...###... ....#.... ......... .#######."
  sun             | "SN"      | "#...#...# ...###... ..#####.. #.#####.# ..#####.. ...###... #...#...#"
  peak            | "PK"      | "...#..... ...#..... ..#.#.#.. ..#.##.#. .#######. .######## #########"
  crown           | "RY"      | "#...#...# ##.###.## ######### ######### ##.#.#.## ######### ........."
  compass         | "CP"      | "....#.... ...###... ..##.##.. ####.#### ..##.##.. ...###... ....#...."
}

pub fn Airline.icon(self) -> Bitmap {
  Bitmap.parse(@picture.replace(" ", "\n")) catch e { panic("{@name}'s icon is damaged: {e}") }
}

const cities: List<Text> = [
  "Amsterdam", "Athens", "Bogotá", "Buenos Aires", "Cairo", "Cape Town", "Copenhagen", "Delhi",
  "Düsseldorf", "Helsinki", "Istanbul", "Lagos", "Lisbon", "Málaga", "Montréal", "Nairobi", "Oslo",
  "Prague", "Reykjavík", "São Paulo", "Singapore", "Sydney", "Tokyo", "Vancouver", "Zürich",
]

pub data Flight {
  airline: Airline,
  number: Text,
  minute: Int,
  city: Text,
  gate: Text,
  is_canceled: Bool,
}

// Returns the day's flights in order, starting at midnight.
pub fn timetable() -> List<Flight> {
  var rng = random.new(1)
  List.filled_by(minutes_in_day / minutes_between_flights, i => {
    airline = Airline.all[rng.below(Airline.all.size)]
    Flight {
      airline,
      number: "{airline.code}{100 + rng.below(900)}",
      minute: i * minutes_between_flights,
      // 7 has no factor in common with the number of cities, so each comes up in its turn.
      city: cities[i * 7 % cities.size],
      gate: "{Char(u8('A' + rng.below(4)))}{1 + rng.below(30)}",
      is_canceled: rng.below(12) == 0,
    }
  })
}

pub table Status | label: Str {
  on_time        | "On time"
  go_to_gate     | "Go to gate"
  boarding       | "Boarding"
  departed       | "Departed"
  canceled       | "Canceled"
}

pub fn Flight.status(self, now: Int) -> Status {
  if @is_canceled { return :canceled }
  match (@minute - now).floor_mod(minutes_in_day) {
    0 => :departed
    1..=10 => :boarding
    11..=20 => :go_to_gate
    else => :on_time
  }
}
