import ./fixtures { at }
import ./geometry { Circle, Corners, Point, Polygon }

const sample = `
  {
    "zones": [
      {"name": "toy", "shape": {"kind": "circle", "center": {"x": 1, "y": 2}, "rim": {"x": 3.5, "y": 2}}},
      {"name": "wall", "shape": {"kind": "polygon", "corners": [{"x": 0, "y": 0}, {"x": 1, "y": 0}, {"x": 0, "y": 1}]}}
    ],
    "rules": {"min_samples": 3, "max_gap": 0.5},
    "landmarks": {"first": {"x": 0, "y": 0}, "second": {"x": 9, "y": 9}}
  }
  `

test "a design written by hand is read" {
  design = Design.from_saved(sample)
  expect design.zones.map(zone => zone.name) == ["toy", "wall"]
  expect design.rules == Rules { min_samples: 3, max_gap: 0.5 }
  expect design.landmarks == Landmarks { first: at(0, 0), second: at(9, 9) }
}

test "a design that breaks a rule, or has a field that a save would lose, is refused" {
  (good, bad) = each(
    (`"wall"`, `"toy"`),
    (`"wall"`, `" "`),
    (`"wall"`, `"a > b"`),
    (`"min_samples": 3`, `"min_samples": 0`),
    (`0.5`, `0`),
    (`3.5`, `1000001`),
    (`{"x": 9, "y": 9}`, `{"x": 0, "y": 0}`),
    (`, {"x": 0, "y": 1}`, ""),
    (`"rules"`, `"rulez"`),
    (`"toy",`, `"toy", "color": 1,`),
    (`"rules"`, `"starts": {"a": -1}, "rules"`),
    (`"rules"`, `"duration": 0, "rules"`),
    (`"rules"`, `"bin_length": 0.999, "rules"`),
  )
  expect Design.from_saved(sample.replace(good, bad)) fails json.Error { .. }
}

test "a saved design reads back the same" (design: Design) {
  corners: Corners = [Point { x: 0, y: 0 }, Point { x: 1, y: 0 }, Point { x: 0, y: 0.5 }]
  plain = Design { zones: [Zone("wall", :polygon(Polygon { corners }))] }
  for saved in [design, plain] { expect Design.from_saved(saved.to_saved()) == saved }
}

test "a zone that was saved with one shape has one part, which keeps the fit that it was drawn on" {
  drawn_on = Fit { ..Fit.as_drawn(), recording: Landmarks { first: at(1, 2), second: at(3, 5) } }
  older = sample.replace(`"toy",`, `"toy", "drawn_on": ` + json.encode(drawn_on) + ",")
  shape = Shape.circle(Circle { center: at(1, 2), rim: Point { x: 3.5, y: 2 } })
  expect Design.from_saved(older).zones[0].parts == [ZonePart { shape, drawn_on }]
}

test "a zone with no parts is refused" {
  empty = `{"zones": [{"stet_version": 2, "name": "toy", "parts": []}]}`
  expect Design.from_saved(empty) fails json.Error { .. }
}
