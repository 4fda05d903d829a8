fn dots(placed: [(Int, Int, Text)]) -> Picture {
  Map.of(placed, ((x, y, color)) => (Cell { x, y }, color))
}

fn draw_twice(picture: Picture) -> Text {
  draw(Finished { old_picture: picture, new_picture: picture })
}

test "each order's own picture is drawn, and colors with one initial get different letters" {
  old_picture = dots([(-1, 5, "blue"), (1, 6, "black")])
  new_picture = dots([(0, 5, "blue"), (1, 6, "紅")])
  expect draw(Finished { old_picture, new_picture }) == """
    Old order    New order
    b . .        . b .
    . . l        . . a
    Key: b = blue, l = black, a = 紅

    """
}

test "wide pictures go one above the other" {
  expect draw_twice(dots([(0, 0, "red"), (23, 0, "red")])).lines().size == 3

  row = "r {". ".repeat(23)}r"
  expect draw_twice(dots([(0, 0, "red"), (24, 0, "red")]))
    == "Old order\n{row}\n\nNew order\n{row}\nKey: r = red\n"
}

test "a picture that's too large isn't drawn" {
  expect draw_twice(dots([(0, 0, "red"), (199, 199, "red")])).lines().size == 404
  expect draw_twice(dots([(0, 0, "red"), (1, 200, "red")]))
    == "At 2 by 201 cells, the pictures are too large to draw here.\n"
  expect draw_twice(dots([(-(1 << 31), 0, "red"), (1 << 31, 0, "red")]))
    == "At 4294967297 by 1 cells, the pictures are too large to draw here.\n"
}

fn rainbow(count: Size) -> Picture { dots(List.filled_by(count, x => (x, 0, "c{x}"))) }

test "no two colors ever share a letter" {
  expect Set.of(draw_twice(rainbow(62)).lines()[1].words().list()).size == 62
  expect draw_twice(rainbow(63)) == "The pictures have too many colors to draw here.\n"
}
