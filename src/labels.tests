// The zones' names are read back from the map.
import extra/tui { Frame }
import ./app { App }
import ./design { Design, Zone }
import ./desk { Desk, down, escape }
import ./fit { Landmarks }
import ./fixtures { at, place }
import ./geometry { Point, Polygon, Shape }
import ./map
import ./viewport { Viewport }

// Types the keys, and returns the words on the map in alphabetical order. A landmark is a word too.
fn Desk.words_after(edit self, keys: Str) -> Text {
  var text = ""
  for line in @map_lines_after(keys) {
    for char in line.chars {
      text.add(match char {
        '\u{2800}'..='⣿' => " "
        '1' | '2' => " {char} "
        else => "{char}"
      })
    }

    text.add(" ")
  }

  text.words().list().sorted().join(" ")
}

test "joined corners and a strip along each wall all have their names" {
  var desk = Desk.with_demo()
  desk.session.resize(each((80, 24), (120, 40)))
  _ = desk.press("\t{down}{down}ncorner\r{"{down}ncorner\r".repeat(3)}{escape}{escape}")
  for corners in [["0 0", "50 5"], ["0 45", "50 50"], ["0 0", "5 50"], ["45 0", "50 50"]] {
    _ = desk.press("b{place(corners)}wall\r")
  }

  expect desk.words_after("") == "1 2 center corner corner corner corner toy wall wall wall wall"
}

test "a circle on the toy's rim doesn't hide its name" {
  var desk = Desk.with_demo()
  desk.session.resize(each((80, 24), (120, 40)))
  expect desk.words_after("c{place(["35 15", "42 15"])}near\r") == "1 2 NE NW SE SW center near toy"
}

test "a name that's moved keeps to its own shape, and not just to the box around that" {
  corners: List<Point> = [at(0, 0), at(30, 12), at(28, 12)]
  slope = Shape.polygon(Polygon { corners })
  zones: List<Zone> = [Zone("aaaaaaaaaaaaaaa", slope), Zone("b", slope)]
  lines = draw_zones(Design { zones })
  column = lines[1].find('b') else panic("it's in the nearest row")
  expect 4 <= column <= 9
}

test "a name in wide letters is kept whole at the map's edge" {
  var desk = Desk.with_demo()
  expect desk.press("\t{down.repeat(3)}n北東の隅の巣箱\r").lines()[4].contains("北東の隅の巣箱")
}

test "names stay whole when more large parts want one than the map has room for" {
  var desk = Desk.with_demo()
  _ = desk.press("c{place(["25 25", "50 25"])}wide\r")
  var design = desk.app.study.design
  design.zones[6].parts = List.filled(200, design.zones[6].parts[0])
  desk = Desk(design, fixtures.demo_batch())
  expect desk.words_after("j0 50\r")
    .words()
    .all(word => " 1 2 NE NW SE SW center toy wide ".contains(" {word} "))
}

// A small map, so that names are often in each other's way. A cell is 2 units wide and 4 high.
const columns = 16
const rows = 4

type Column = Int where 0 <= it < columns
type Row = Int where 0 <= it < rows
type NameWidth = Int where 1 <= it <= 18

data Spot { column: Column, row: Row }
data NamedBox { one: Spot, other: Spot, name_width: NameWidth }
type Boxes = List<NamedBox> where it.size <= 8

fn Spot.point(self) -> Point { at(2 * @column, 4 * @row) }

// The zone's name is this letter, repeated.
fn letter_of(zone: Size) -> Char { "abcdefgh".char_list()[zone] }

// Whether a name that begins here is on the box or next to it.
fn NamedBox.is_by(self, column: Int, row: Int) -> Bool {
  min(@one.row, @other.row) - 1 <= row <= max(@one.row, @other.row) + 1
    and min(@one.column, @other.column) - @name_width <= column
    and column <= max(@one.column, @other.column) + 1
}

fn draw_boxes(boxes: [NamedBox], marks: [Spot; 2]) -> List<List<Char>> {
  var design = Design { landmarks: Landmarks.between(marks[0].point(), marks[1].point()) }
  for zone, box in boxes {
    name = "{letter_of(zone)}".repeat(box.name_width)
    design.zones.push(Zone(name, Shape.box(box.one.point(), box.other.point())))
  }

  draw_zones(design)
}

fn draw_zones(design: Design) -> List<List<Char>> {
  viewport = Viewport { x: 15.5, y: 7.5, half_width: 16.0, half_height: 8.0 }
  var frame = Frame.new((columns, rows))
  map.draw(edit frame, App { ..Desk(design).app, viewport, is_on_map: false })
  lines = frame.text().lines().map(line => Text(line))
  List.filled_by(rows, row => (lines.get(row) else "").pad_end(columns).char_list())
}

// No name is in these cells or next to them in the row, but for `own`, and no landmark is in them.
fn is_clear(line: [Char], column: Int, width: Size, own: Char) -> Bool {
  around = line[max(column - 1, 0)..min(column + width + 1, columns)]
  not around.any(char => char is 'a'..='z' and char != own)
    and not line[column..column + width].any(char => char.is_digit())
}

fn check_names(boxes: [NamedBox], marks: [Spot; 2]) {
  lines = draw_boxes(boxes, marks)
  for zone, box in boxes {
    (letter, width) = (letter_of(zone), box.name_width)
    if lines.find_where(line => line.has(letter)) is some(row) {
      column = lines[row].find(letter) else panic("it's in this row")
      expect lines.sum(line => line.count(char => char == letter)) == width
      expect lines[row][column..column + width].all(char => char == letter)
      expect is_clear(lines[row], column, width, letter) and box.is_by(column, row)
    } else {
      for row, line in lines {
        for column in 0..=columns - width {
          expect not (box.is_by(column, row) and is_clear(line, column, width, letter))
        }
      }
    }
  }
}

test "each name is whole, apart and by its own box, unless there's no room for it there" (
  boxes: Boxes,
  marks: [Spot; 2],
) {
  check_names(boxes, marks)
}

test "names that all want one place fill the room around it" {
  spot = Spot { column: each(0, 7, 15), row: each(0, 2) }
  other = each(spot, Spot { column: 9, row: 3 })
  box = NamedBox { one: spot, other, name_width: each(1, 4, 16) }
  check_names(List.filled(8, box), [spot, Spot { column: 10, row: 2 }])
}
