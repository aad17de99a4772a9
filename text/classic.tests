test "every character that the font promises has a glyph of its own" {
  classic = font()
  characters = List.filled_by(95, i => Char(u8(' ' + i))) + "áãäéíñóöü".char_list()
  var pictures = Set.of(characters.map(character => classic.glyph(character).picture()))
  pictures.add(classic.glyph('☃').picture())
  expect pictures.size == characters.size + 1
}

test "a no-break space, a tab and a separate accent are boxes" {
  expect font().render(each("\u{a0}", "\t", "\u{308}")) == glyph(missing)
}

test "digits are all as wide as each other" {
  classic = font()
  for digit in 0..10 { expect classic.width_of("{digit}") == 6 }
}

test "a sample" {
  expect font().render("Tg 1").picture() == """
    #####.............#...
    ..#..............##...
    ..#....####.......#...
    ..#...#...#.......#...
    ..#...#...#.......#...
    ..#...#...#.......#...
    ..#....####......###..
    ..........#...........
    .......###............
    """
}
