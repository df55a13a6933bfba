import ./fixtures { at }

// The dot in column x and row y shows the point (x, y).
fn picture(draw: fn(edit Plot)) -> List<Text> {
  var plot = Plot(4, 2, Viewport { x: 3.5, y: 3.5, half_width: 4.0, half_height: 4.0 })
  draw(edit plot)
  var frame = Frame.new((4, 2))
  plot.paint(edit frame)
  frame.text().lines().map(line => Text(line))
}

test "outlines are drawn in dots" {
  expect picture((edit plot) => plot.outline(Shape.box(at(0, 0), at(7, 7)))) == ["⡏⠉⠉⢹", "⣇⣀⣀⣸"]
  expect picture((edit plot) => plot.circle(at(3, 3), at(6, 3))) == ["⡖⠉⠑⡆", "⠓⠤⠔⠃"]
}

test "a line from far off the screen is clipped" {
  expect picture((edit plot) => plot.line(at(-999_999, -999_999), at(999_999, 999_999)))
    == ["⠑⢄", "  ⠑⢄"]
}

test "a new pen replaces what's in a cell" {
  drawn = picture((edit plot) => {
    plot.line(at(0, 7), at(3, 7))
    plot.pick_pen(Style { bold: true })
    plot.line(at(0, 4), at(0, 4))
  })

  expect drawn == ["", "⠁⣀"]
}

test "any shape can be drawn at any size" (shape: Shape, seen: List<Point>, size: (u8, u8)) {
  var plot = Plot(size.0, size.1, Viewport.fitting(seen)), frame = Frame.new((size.0, size.1))
  plot.outline(shape)
  plot.paint(edit frame)
  expect frame.text().chars.all(c => c is ' ' | '\n' | '⠁'..='⣿')
}

test "a plot with no rows has no cells" {
  expect Plot(1, 0, Viewport.fitting([])).cell_of(at(0, 0)) is none
}
