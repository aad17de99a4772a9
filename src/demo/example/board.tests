import ./row { frames_per_blink }

fn view(frame: Size, area: Rect) -> Bitmap {
  var board = Board.small()
  board.compose(frame)
  var part = Bitmap(area.width, area.height)
  part.blit(board.dots, area, 0, 0, :replace)
  part
}

test "a frame doesn't depend on the one before it" {
  var fresh = Board.small(), used = Board.small()
  used.compose(45)
  used.compose(200)
  fresh.compose(200)
  expect used.dots == fresh.dots
}

test "the gate of a flight that's boarding blinks" {
  gate = Rect(156, banner_height, 21, row_height - 1)
  var flipped = view(0, gate)
  flipped.fill(flipped.bounds(), :invert)
  expect view(frames_per_blink, gate) == flipped
}

test "the notice moves left by one dot in each frame" {
  expect view(1, Rect(0, 87, 239, 9)) == view(0, Rect(1, 87, 239, 9))
  expect view(0, Rect(0, 87, 24, 9)) == classic_font().render("Keep")
}

test "the flights move up when the first has left" {
  names = Rect(0, banner_height, 150, row_height)
  expect view(2 * frames_per_minute, names) == view(0, Rect { ..names, y: names.y + row_height })
}

test "the list carries on past midnight" {
  frame = (minutes_in_day - 1 - opening_minute) * frames_per_minute
  expect view(frame, Rect(51, banner_height + 1, 26, 9)) == classic_font().render("00:00")
}
