// Whole jobs are typed, and the numbers on the screen are compared with a plain model's. The model
// knows no fits or landmarks, only which camera each recording is taken to have.
import ./design { Design, Zone }
import ./score { Score }
import ./desk { Desk, down, escape, has_row, up }
import ./fit { Landmarks }
import ./results
import ./fixtures { at, lined_up, place }
import ./geometry { Circle, Point, Shape }
import ./recording { Recording }
import ./timeline { Rules }
import ./track

// Each turns and scales by a complex number and then shifts, so nothing is ever rounded.
table Camera | re: Int | im: Int | shift: Int {
  above      | 1       | 0       | 0
  moved      | 1       | 0       | 4
  turned     | 0       | 2       | 50
  angled     | 3       | 2       | -7
}

type Place = Int where 0 <= it <= 3

fn Camera.sees(self, spot: (Int, Int)) -> (Int, Int) {
  (@re * spot.0 - @im * spot.1 + @shift, @im * spot.0 + @re * spot.1)
}

fn Camera.point(self, spot: (Int, Int)) -> Point {
  (x, y) = @sees(spot)
  at(x, y)
}

fn Camera.keys_for(self, spots: [(Int, Int)]) -> Text {
  spots.map(spot => place(["{@sees(spot).0} {@sees(spot).1}"])).join("")
}

const walked_xs = [0, 2, 4, 5, 6, 8, 9, 12, 12, 8, 7, 4, 3, 3, 0, -1]

// Every camera films the same walk, which lands on the zones' borders, and has one long gap.
fn Camera.recording(self) -> Recording {
  var text = "time,x,y\n"
  for i, x in walked_xs {
    (seen_x, seen_y) = @sees((x, 0))
    text.add("{if i < 9 { i } else { i + 1 }},{seen_x},{seen_y}\n")
  }

  Recording.parse("{@name}.csv", text)
}

// A zone's part is a circle in the arena, given by its center and a point on its rim.
fn circle_at(place: Place) -> [(Int, Int); 2] { [(3 * place, 0), (3 * place + 2, 0)] }

fn landmarks_at(place: Place) -> [(Int, Int); 2] { [(place, -1), (20, 5 * place)] }

// A zone's name is z and a number.
data Circles { name: Place, places: List<Place> }

data Drawing {
  // For each recording, the camera that it's lined up as, which may be the wrong one.
  cameras: List<Camera?> = [Camera.above, none, none, none],
  zones: List<Circles> = [Circles { name: 1, places: [1] }],
  landmarks: Place = 0,
  rules: Rules = Rules { min_samples: 1 },
}

// Whether the walk, as one camera filmed it, is ever in a zone as the other would see that.
fn Drawing.meets(self, filmed_by: Camera, taken_for: Camera) -> Bool {
  @zones.flat_map(zone => zone.places).any(place => {
    walked_xs.any(x => taken_for.circle(place).contains(filmed_by.point((x, 0))))
  })
}

data Model { drawing: Drawing = Drawing {}, open: Size = 0, past: List<Drawing> = [] }

type Job =
  | next
  | previous
  | line_up(Camera)
  | accept
  | accept_all
  | mark(Place)
  | draw(Place, name: Place)
  | rename(row: Place, name: Place)
  | remove
  | stay(Place)
  | gap(Place)
  | undo

type Jobs = List<Job> where it.size <= 16

// Does the job, and returns the keys for it. A job that would be refused has none.
fn Model.perform(edit self, job: Job) -> Text {
  var drawing = @drawing
  own = drawing.cameras[@open]
  keys = match job {
    :next | :previous => {
      @open = (@open + if job is :next { 1 } else { 3 }) % 4
      if job is :next { "]" } else { "[" }
    }
    :line_up(camera) => {
      drawing.cameras[@open] = camera
      "l{camera.keys_for(landmarks_at(drawing.landmarks))}"
    }
    :accept | :accept_all => {
      shown = own else :above
      for i, edit camera in drawing.cameras {
        is_meant = if job is :accept { i == @open } else { @drawing.meets(Camera.all[i], shown) }
        if camera is none and is_meant { camera = shown }
      }

      if job is :accept { "a" } else { "A" }
    }
    :mark(place) => {
      drawing.landmarks = place
      "m{(own else return "").keys_for(landmarks_at(place))}"
    }
    :draw(place, name) => {
      drawing.zones.push(Circles { name, places: [place] })
      "c{(own else return "").keys_for(circle_at(place))}z{name}\r"
    }
    :rename(row, name) => {
      if row >= drawing.zones.size { return "" }
      drawing.zones[row].name = name
      "\t{up.repeat(3)}{down.repeat(row)}nz{name}\r{escape}{escape}"
    }
    :remove => {
      if drawing.zones.size < 2 { return "" }
      _ = drawing.zones.remove(0)
      "\t{up.repeat(3)}x{escape}{escape}"
    }
    :stay(place) => {
      drawing.rules.min_samples = place + 1
      "s{place + 1}\r"
    }
    :gap(place) => {
      drawing.rules.max_gap = track.Seconds(place + 1)
      "g{place + 1}\r"
    }
    :undo => {
      @drawing = @past.pop() else @drawing
      return "u"
    }
  }

  drawing.zones = by_name(drawing.zones)
  @drawing = drawing
  keys
}

// Zones that share a name are one, in the place of the first.
fn by_name(zones: [Circles]) -> List<Circles> {
  var places = Map<Place, List<Place>>()
  for zone in zones { places.get_or_insert(zone.name, []).extend(zone.places) }
  places.map((name, own) => Circles { name, places: own })
}

fn Camera.circle(self, place: Place) -> Shape {
  [center, rim] = circle_at(place)
  :circle(Circle { center: @point(center), rim: @point(rim) })
}

// Returns none if the recording isn't lined up.
fn Drawing.score(self, recording: Size) -> Score? {
  camera = try @cameras[recording]
  :readable(file) = Camera.all[recording].recording().contents else panic("it can be read")
  shapes = @zones.map(zone => zone.places.map(place => camera.circle(place)))
  Score(file.track(none).value, shapes, @rules)
}

fn cells(score: Score?, zone: Size) -> Text {
  scored = score else return "- - - - -"
  latency =
    scored.order.first_where(visit => visit.zone == zone).map(visit => " {visit.piece.from}")
  "{fixtures.numbers(scored.zones[zone])}{latency else ""}"
}

fn check_jobs(jobs: [Job]) {
  var model = Model {}
  batch = Camera.all.map(camera => camera.recording())
  design = Design { zones: [Zone("z1", Camera.above.circle(1))], rules: model.drawing.rules }

  marks = Landmarks {
    first: Camera.above.point(landmarks_at(0)[0]),
    second: Camera.above.point(landmarks_at(0)[1]),
  }

  var desk = Desk(lined_up(Design { ..design, landmarks: marks }, batch[0]), batch)
  for job in jobs {
    (drawing, before) = (model.drawing, desk.app.study.design)
    screen = desk.press(model.perform(job))

    // Lining up again by other landmarks is a step for undo, though the model sees no change.
    if job is not :undo and desk.app.study.design != before { model.past.push(drawing) }

    expected = model.drawing.score(model.open)
    expect desk.app.study.score() == expected
    for zone, circles in model.drawing.zones {
      expect has_row(screen, "z{circles.name} {cells(expected, zone)}")
    }
  }

  // The recordings that aren't open are right too, and stay so through a save.
  saved = Design.from_saved(desk.app.study.design.to_saved())
  for recording, outcome in results.outcomes(saved, batch) {
    expected = model.drawing.score(recording)
    expect if outcome is :scored(score, _) { score == expected } else { expected is none }
  }
}

test "the numbers follow lining up, drawing, joining and undo, in any order" (jobs: Jobs) {
  set_time_limit(120s)
  check_jobs(jobs)
}

test "the numbers follow any two jobs and their undoing, on a recording that's at an angle" {
  set_time_limit(120s)
  jobs: List<Job> = [
    :previous,
    :line_up(:angled),
    :line_up(:moved),
    :accept,
    :accept_all,
    :mark(2),
    :draw(3, 3),
    :draw(0, 1),
    :rename(0, 2),
    :remove,
    :stay(1),
    :gap(1),
    :undo,
  ]
  check_jobs([:previous, :line_up(:angled), :draw(2, 2), each(jobs), each(jobs), :undo, :undo])
}
