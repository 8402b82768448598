const square: List<Point> = [(112, 112), (0, 112), (0, 0), (112, 0)]

// The square, less one of its corners.
fn triangle(without: Size) -> List<Point> { square.filter(corner => corner != square[without]) }

test "a shape has just the corners of its outline, clockwise" {
  expect Shape.around(square + [(56, 0), (40, 40)]).corners() == square
  goose: List<Point> = [(224, 112), (0, 112), (112, 0)]
  expect Shape.around(goose + [(112, 112)]).corners() == goose
  corners = triangle(each(0..4))
  expect Shape.around(corners).corners().sorted() == corners.sorted()
}

test "a name is in the middle of a square, on as few lines as will fit" {
  shape = Shape.around(square)
  expect shape.label_for("denim 12") == Label { lines: ["denim 12"], place: (56, 44) }
  expect shape.label_for("christening gown 2")?.lines == ["christening", "gown 2"]
}

test "a name that would have a word broken, or too many lines, doesn't fit" {
  expect Shape.around(square).label_for(each("great-grandmother", "wedding gown ".repeat(3) + "2"))
    is none
}

// Whether a point is at least this far inside a clockwise outline.
fn is_inside(corners: [Point], x: F64, y: F64, margin: F64) -> Bool {
  List
    .filled_by(corners.size, at => (corners[at], corners[(at + 1) % corners.size]))
    .all(((from, to)) => {
      (across, down) = (F64(to.0 - from.0), F64(to.1 - from.1))
      across * (y - F64(from.1)) - down * (x - F64(from.0)) >= margin * across.hypot(down)
    })
}

test "a short name fits any triangle, and stays clear of its sides" {
  corners = triangle(each(0..4))
  label = Shape.around(corners).label_for(each("a", "overalls", "denim 120")) else panic("it fits")
  for at, line in label.lines {
    for side in [-0.5, 0.5] {
      x = F64(label.place.0) + side * F64(body.width_of(line))
      expect [2, 21].all(y => is_inside(corners, x, F64(label.place.1 + 22 * at + y), 4.0))
    }
  }
}
