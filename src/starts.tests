// What becomes of a test's start when its recording is edited or renamed.
import ./desk { Desk, has_row }
import ./fixtures { demo_mouse }
import ./recording { Recording }

const asked = "start to be set again (was 20.800 s)"

// The first mouse was given a start, and then a blank line.
fn Desk.with_edited_mouse() -> Desk {
  var desk = Desk.with_demo()
  _ = desk.press("f20.8\rd60\r")
  desk.reopen([
    Recording.parse("mouse1.csv", "{demo_mouse(1)}\n"),
    Recording.parse("mouse2.csv", demo_mouse(2)),
  ])
  desk
}

test "an edited recording gets no numbers until its start is set again" {
  var desk = Desk.with_edited_mouse()
  expect desk.center_after("") == ["not lined up"]
  expect desk.center_after("a") == [asked]
  expect desk.center_after("", "mouse2.csv") == ["scored all 0.000 60.000 2 4.800 55.200 0.000"]
  expect desk.center_after("f20.8\r") == ["scored all 20.800 80.800 2 12.000 44.500 3.500"]
  expect desk.center_after("u") == [asked]
  expect desk.center_after("f\r") == ["scored all 0.000 60.000 3 18.300 38.200 3.500"]

  desk.reopen(desk.app.study.batch.value)
  expect desk.center_after("") == ["scored all 0.000 60.000 3 18.300 38.200 3.500"]
}

test "the screen asks for the start, and meanwhile has the whole track and no period" {
  var desk = Desk.with_edited_mouse(), unedited = Desk.with_demo()
  screen = desk.press("a]]")
  expect screen.contains(asked) and screen.contains("Press f")
  expect has_row(screen, "center - - - - -") and not screen.contains("from 0.000")
  expect desk.map_after("") == unedited.map_after("")
  expect desk.press("t").contains(asked)
}

test "no start is asked for after a new name, or an edit to a recording that had none" {
  var desk = Desk.with_demo()
  _ = desk.press("f20.8\rd60\r")
  desk.reopen([
    Recording.parse("first.csv", demo_mouse(1)),
    Recording.parse("mouse2.csv", "{demo_mouse(2)}\n"),
  ])
  expect desk.center_after("]a", "first.csv") == ["scored all 20.800 80.800 2 12.000 44.500 3.500"]
  expect desk.center_after("", "mouse2.csv") == ["scored all 0.000 60.000 2 4.800 55.200 0.000"]
}

test "a file that's renamed and then edited starts at 0, with no question" {
  var desk = Desk.with_demo()
  _ = desk.press("f20.8\rd60\r")
  desk.reopen([Recording.parse("first.csv", demo_mouse(1))])
  desk.reopen([Recording.parse("first.csv", "{demo_mouse(1)}\n")])
  expect desk.center_after("a", "first.csv") == ["scored all 0.000 60.000 3 18.300 38.200 3.500"]
}

// The folder has a.csv and b.csv, and each holds one of a few versions of a walk.
type Slot = Int where 0 <= it <= 1
type Version = Int where 0 <= it <= 2
type Start = Int where 0 <= it <= 2

// The program is closed while a file is rewritten, or the two swap names.
type Step = answer(Slot, Start) | rewrite(Slot, Version) | swap_names | undo
type Steps = List<Step> where it.size <= 12

data Answer { slot: Slot, version: Version, start: Start }

// All that the technician has answered, oldest first, and the start that each version has.
data Diary { answers: List<Answer> = [], own: Map<Version, Start> = Map() }

fn Diary.last_for_others(self, slot: Slot, version: Version) -> Start? {
  @answers.last_where(answer => answer.slot == slot and answer.version != version)?.start
}

// `holders` are the files that hold the version. Where no other start is in question, 0 means none.
fn Diary.answer(edit self, holders: [Slot], version: Version, start: Start) {
  @answers.retain(answer => not (holders.has(answer.slot) and answer.version == version))
  if start == 0 and holders.all(slot => @last_for_others(slot, version) is none) {
    _ = @own.swap_remove(version)
  } else {
    @own[version] = start
    for slot in holders { @answers.push(Answer { slot, version, start }) }
  }
}

// The status, and when the test starts.
fn Diary.row(self, slot: Slot, version: Version) -> Text {
  if @own.get(version) is some(start) { return "scored {start}.000" }
  was = @last_for_others(slot, version) else return "scored 0.000"
  "start to be set again (was {was}.000 s) "
}

const slots: [Slot; 2] = [0, 1]
const names = ["a.csv", "b.csv"]

fn recording(slot: Slot, version: Version) -> Recording {
  Recording.parse(names[slot], "{fixtures.walk}{"\n".repeat(version)}")
}

fn check_steps(steps: [Step]) {
  var design = fixtures.nest_and_toy()
  for version in 0..=2 { design = fixtures.lined_up(design, recording(0, version)) }

  var held: [Version; 2] = [0, 1], diary = Diary {}, past = List<Diary>()
  var desk = Desk(design, slots.map(slot => recording(slot, held[slot])))
  for step in steps {
    match step {
      :answer(slot, start) => {
        (before, earlier) = (desk.app.study.design, diary)
        _ = desk.press("{if slot == desk.app.study.current { "" } else { "]" }}f{start}\r")
        diary.answer(slots.filter(other => held[other] == held[slot]), held[slot], start)
        if desk.app.study.design != before { past.push(earlier) }
      }
      :undo => {
        _ = desk.press("u")
        diary = past.pop() else diary
      }
      :rewrite(slot, version) => held[slot] = version
      :swap_names => held.swap(0, 1)
    }

    if step is :rewrite(_, _) | :swap_names {
      desk.reopen(slots.map(slot => recording(slot, held[slot])))
      past.clear()
    }

    for slot in slots {
      expect desk.rows_after("", names[slot], ["status", "from_s"]) == [diary.row(slot, held[slot])]
    }
  }
}

test "a test runs from the start that was set, or else says which that was" (steps: Steps) {
  set_time_limit(120s)
  check_steps(steps)
}

test "the start that's asked about is the last, through any two steps between edits" {
  set_time_limit(120s)
  steps: List<Step> = [
    :answer(0, 0),
    :answer(0, 2),
    :answer(1, 0),
    :answer(1, 2),
    :rewrite(0, 1),
    :rewrite(0, 2),
    :rewrite(1, 0),
    :swap_names,
    :undo,
  ]
  check_steps([:answer(0, 1), each(steps), each(steps), :rewrite(0, 1), :rewrite(1, 2)])
}
