// A bitmap with no dots takes no memory, however long its other side is. So no call's work may grow
// with that side, or the call would hang. `picture` is left out, as it writes a line for each row.
import flipdot { Bitmap, Font, Op, Rect, classic_font }

type Factor = Int where 0 <= it <= 4

// Scaling still leaves these within a Size.
fn dotless() -> Bitmap {
  length: Size = each(1, 1 << 54)
  each(Bitmap(0, length), Bitmap(length, 0))
}

test "a bitmap with no dots is drawn, drawn on, counted and scaled at once" (
  op: Op,
  factor: Factor,
) {
  empty = dotless()
  everywhere = Rect(0, 0, Int.max_value(), Int.max_value())
  icon = Bitmap.parse("#.\n.#")
  for (before, source) in [(empty, icon), (icon, empty), (empty, empty)] {
    var after = copy before
    after.blit(source, everywhere, 0, 0, op)
    after.draw(source, 0, 0, op)
    after.draw_clipped(source, everywhere, 0, 0, op)
    after.tile(source, everywhere, 0, 0, op)
    expect after == before
  }

  var after = copy empty
  after.blit_within(everywhere, 1, 1, op)
  after.fill(everywhere, op)
  after.scroll(everywhere, 1, 1, fill_lit: true)
  Font(Map(), icon).draw(edit after, "Aé", 0, 0, op)
  expect after == empty and after.count_lit() == 0
  expect empty.scaled(factor) == Bitmap(empty.width * factor, empty.height * factor)
}

test "a font with no dots is made, drawn, rendered and scaled at once" (op: Op, factor: Factor) {
  empty = dotless()
  font = Font(Map.of_pairs([(Char('é'), empty)]), empty)
  var board = Bitmap(9, 9)
  font.draw(edit board, "Aé", 0, 0, op)
  font.draw_clipped(edit board, "Aé", board.bounds(), 0, 0, op)
  everywhere = Rect(0, 0, Int.max_value(), Int.max_value())
  expect font.draw_in_cell(edit board, "Aé\nA", everywhere, op: op) == :whole
  expect board == Bitmap(9, 9)
  expect font.render("Aé") == Bitmap(2 * empty.width, empty.height)
  expect font.scaled(factor).render("é") == Bitmap(empty.width * factor, empty.height * factor)
}

test "scaling by 0 leaves no dots" {
  expect Bitmap.parse("#.\n.#").scaled(0) == Bitmap(0, 0)
  font = classic_font().scaled(0)
  expect font.height == 0 and font.width_of("Oslo") == 0
  expect font.fit_in_cell("Oslo", Rect(0, 0, 1, 1)) == :whole
}
