import ./fixtures { at }
import ./geometry { Circle, Millionths, Point, Polygon, Ring }

type Pixel = Int where 0 <= it <= 640
type Spot = (Pixel, Pixel)
type Outline = box | triangle | circle | ring

// What a technician draws, and where two landmarks are on the drawing and in the recording.
data Job { outline: Outline, points: [Spot; 3], on_drawing: [Spot; 2], on_recording: [Spot; 2] }

fn point_at(spot: Spot) -> Point { at(spot.0, spot.1) }

fn landmarks_at(spots: [Spot; 2]) -> Landmarks? {
  Landmarks.between(point_at(spots[0]), point_at(spots[1]))
}

fn Job.shape(self) -> Shape {
  (a, b, c) = (point_at(@points[0]), point_at(@points[1]), point_at(@points[2]))
  match @outline {
    :box => Shape.box(a, b)
    :triangle => :polygon(Polygon { corners: [a, b, c] })
    :circle => :circle(Circle { center: a, rim: b })
    :ring => :ring(Ring { center: a, rim: b, other_rim: c })
  }
}

// The mouse is on each point of the shape, and a millionth to every side of it.
fn Job.recording(self, first_second: Int) -> Recording {
  var text = "time,x,y\n", second = first_second
  for spot in @points {
    point = point_at(spot)
    for right in -1..=1 {
      for down in -1..=1 {
        (x, y) = (point.x + Millionths.units(right), point.y + Millionths.units(down))
        text.add("{second},{x},{y}\n")
        second += 1
      }
    }
  }

  Recording.parse("{first_second}.csv", text)
}

// Marks landmarks on the first of three recordings, lines up the second and draws on that. Returns
// none if a pair of landmarks is in one place.
fn Job.study(self) -> Study? {
  batch = [0, 100, 200].map(second => @recording(second))
  var study = Study(Design { rules: Rules { min_samples: 1 } }, batch)
  study.mark(try landmarks_at(@on_drawing))
  study.open(1)
  study.line_up(try landmarks_at(@on_recording))
  _ = study.add_zone("new", @shape())
  study
}

fn Study.holds_exactly(self, shape: Shape) -> Bool {
  track = @track else panic("it can be read")
  @score()?.zones == [score.ZoneScore(track.value, [shape], @design.rules)]
}

fn Study.reopened(self) -> Study {
  var study = Study(Design.from_saved(@design.to_saved()), @batch.value)
  study.open(@current)
  study
}

test "a zone holds what it did as drawn, on each recording that's lined up identically" (job: Job) {
  var study = job.study() else return
  expect study.holds_exactly(job.shape()) and study.reopened().holds_exactly(job.shape())

  if each(true, false) {
    _ = study.accept_for_the_rest()
    study.open(2)
  } else {
    study.open(2)
    study.line_up(landmarks_at(job.on_recording) else return)
  }

  expect study.holds_exactly(job.shape()) and study.reopened().holds_exactly(job.shape())
}

test "a zone holds what it did as drawn, however often new landmarks are marked and placed" (
  job: Job,
  marks: List<[Spot; 2]>,
) {
  var study = job.study() else return
  for spots in marks {
    landmarks = landmarks_at(spots) else continue
    study.mark(landmarks)
    expect study.holds_exactly(job.shape())

    study = study.reopened()
    study.open((study.current + 1) % 3)
    study.line_up(landmarks)
    expect study.holds_exactly(job.shape())
  }
}

test "saving a design and opening it again changes no number" (job: Job) {
  var study = job.study() else return
  for recording in 0..3 {
    study.open(recording)
    expect study.reopened().outcome.value == study.outcome.value
  }
}
