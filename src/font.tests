fn spelled(name: [u8]) -> Text { spell(name).map(letter => u8(letter)).utf8_lossy() }

expect spelled("St._Mary's_#2~") == "St. Mary's #2~"

test "each character outside ASCII is one question mark, and so is a stray or control byte" {
  expect spelled("caf\u{e9}_\u{4e95}\u{1f4a7}") == "caf? ??"
  expect spelled(['a', 0xe9, 'b', 0x1b, 0x7f]) == "a?b??"
}

test "no two letters look alike, and only the space is blank" {
  shapes = List.filled_by(95, index => dots([u8(' ' + index)]))
  expect Set.of(shapes).size == 95 and shapes[0].is_empty()
}

test "any name stays within its width and the font's height" (name: [u8]) {
  letters = spell(name)
  expect dots(letters).all(((x, y)) => 0 <= x < width(letters) and 0 <= y < height)
}

test "letters are the right ones, and the right way around" {
  letters = spell("F_4p~")
  inked = dots(letters)
  rows = List.filled_by(height, y => {
    List.filled_by(width(letters), x => if inked.has((x, y)) { "#" } else { "." }).join("")
  })

  expect rows.join("\n") == """
    #####..........#.............
    #.............##.............
    #............#.#..####...#...
    ####........#..#..#...#.#.#.#
    #...........#####.#...#....#.
    #..............#..#...#......
    #..............#..####.......
    ..................#..........
    ..................#..........
    """
}
