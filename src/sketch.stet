// Something that's being drawn, a point at a time.
import ./fit { Landmarks }
import ./geometry { Circle, Point, Polygon, Ring, Shape }

pub type Tool = box | circle | ring | polygon | mark | line_up

pub data Sketch { tool: Tool, points: List<Point> = [] }

// What the next point is for.
table instruction(tool: Tool, placed: Size) -> Str {
  :box     | 0     => "Box: place one corner."
  :box     | _     => "Box: place the opposite corner."
  :circle  | 0     => "Circle: place the center."
  :circle  | _     => "Circle: place a point on the edge."
  :ring    | 0     => "Ring: place the center."
  :ring    | 1     => "Ring: place a point on the inner edge."
  :ring    | _     => "Ring: place a point on the outer edge."
  :polygon | 0..=2 => "Polygon: place a corner."
  :polygon | _     => "Polygon: place a corner, or press Enter again on the last to finish."
  :mark    | 0     => "Mark landmark 1: a spot that you can find in every recording."
  :mark    | _     => "Mark landmark 2: another such spot, far from the first."
  :line_up | 0     => "Line up: where is landmark 1 in this recording?"
  :line_up | _     => "Line up: where is landmark 2 in this recording?"
}

pub fn Sketch.instruction(self) -> Str { instruction(@tool, @points.size) }

// Returns the shape if a point at the cursor would finish it.
pub fn Sketch.finished_by(self, cursor: Point) -> Shape? {
  match (@tool, @points[..]) {
    (:box, [corner]) => Shape.box(corner, cursor)
    (:circle, [center]) => :circle(Circle { center, rim: cursor })
    (:ring, [center, rim]) => :ring(Ring { center, rim, other_rim: cursor })
    (:polygon, corners)
      if corners.size >= 3 and (corners.last() == cursor or corners[0] == cursor) =>
        :polygon(Polygon { corners })
    else => none
  }
}

// Returns the landmarks if a point at the cursor would be the second of them.
pub fn Sketch.landmarks_with(self, cursor: Point) -> Landmarks? {
  if @tool is :mark | :line_up and @points is [first] {
    Landmarks.between(first, cursor)
  } else {
    none
  }
}

// A second press in the same place is a slip, so it adds nothing.
pub fn Sketch.add(edit self, point: Point) {
  if @points.last() != point { @points.push(point) }
}
