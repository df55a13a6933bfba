// An export after the folder has changed, in whole copies of the program.
import server/scenarios { read_file, remove_file, write_file }
import ./fixtures { demo_mouse }
import ./lab { export_demo, exported, press, printed_table, start, wrote }
import ./main
import ./recording { Recording }
import ./results

// `why` is the file's name, and may go on to say what became of it.
fn refuses(screen: Str, why: Str) -> Bool {
  screen.contains("Not exported: {why} ") and screen.contains("Open the program again.")
}

fn with_row(text: Str) -> Text { "{text}90.1,5,5\n" }

test "an export writes nothing while a recording isn't as it was read" with scenarios {
  set_time_limit(120s)
  scenarios.run(main.main, autostart: false, () => {
    program = export_demo()
    first_table = exported()
    _ = press(program, "\rs1\r")
    changes: List<(Text, Text?)> = [
      ("mouse4.csv", demo_mouse(1)),
      ("mouse2.csv", with_row(demo_mouse(2))),
      ("mouse2.csv", demo_mouse(2).replace("\n0,3.8,", "\n0,3.9,")),
      ("mouse2.csv", none),
    ]
    for (name, contents) in changes {
      if contents is some(text) {
        write_file("mice/{name}", text)
      } else {
        remove_file("mice/{name}")
      }

      expect refuses(press(program, "e"), name) and exported() == first_table
      remove_file("mice/mouse4.csv")
      write_file("mice/mouse2.csv", demo_mouse(2))
    }

    write_file("mice/notes.txt", "Cage 3 was noisy.")
    expect press(program, "e").contains(wrote)
    expect exported() != first_table and exported() == printed_table()
  })
}

test "an export says whether a recording has changed, is gone or has been added" with scenarios {
  scenarios.run(main.main, autostart: false, () => {
    program = export_demo()
    remove_file("results.csv")
    write_file("mice/mouse2.csv", "{demo_mouse(2)}\n")
    expect refuses(press(program, "e"), "mouse2.csv has changed.")
    remove_file("mice/mouse2.csv")
    expect refuses(press(program, "e"), "mouse2.csv is gone.")
    write_file("mice/new.csv", "")
    expect refuses(press(program, "e"), "new.csv has been added.")
    expect read_file("results.csv") is none
  })
}

test "a yes replaces nothing if a recording changed during the question" with scenarios {
  scenarios.run(main.main, autostart: false, () => {
    program = export_demo()
    edited = exported().replace("18.300", "18.000")
    write_file("results.csv", edited)
    expect press(program, "e").contains("Replace the earlier table?")
    write_file("mice/mouse1.csv", with_row(demo_mouse(1)))
    expect refuses(press(program, "y"), "mouse1.csv") and exported() == edited
  })
}

test "a long name leaves room to say what to do" with scenarios {
  scenarios.run(main.main, autostart: false, () => {
    program = export_demo()
    name = "2027-01-08_openfield_cohortA_day2_mouse4.csv"
    write_file("mice/{name}", demo_mouse(1))
    expect refuses(press(program, "e").words().list().join(" "), name)
  })
}

table File | file_name: Str | can_be_recording: Bool {
  first    | "a.csv"        | true
  second   | "b.TSV"        | true
  notes    | "notes.txt"    | false
  hidden   | ".a.csv"       | false
}

// The two that are broken can't be read for the same reason.
type Holding = nothing | walk | longer_walk | empty | broken | also_broken | earlier_table

data Write { file: File, holding: Holding }
type Writes = List<Write> where it.size <= 3
type Rounds = List<Writes> where it.size <= 3

// Does the writes, and keeps a list of the files that are then recordings.
fn apply(writes: [Write], edit recordings: Map<Text, Holding>) {
  for write in writes {
    (name, path) = (write.file.file_name, "mice/{write.file.file_name}")
    match write.holding {
      :nothing => remove_file(path)
      :walk => write_file(path, fixtures.walk)
      :longer_walk => write_file(path, "{fixtures.walk}\n16,0,0")
      :empty => write_file(path, "")
      :broken => write_file(path, "time,x\n0,1")
      :also_broken => write_file(path, "time,x\n0,2")
      :earlier_table => write_file(path, results.to_csv(fixtures.nest_and_toy(), [], []))
    }

    _ = recordings.swap_remove(name)
    if write.file.can_be_recording and write.holding is not :nothing | :earlier_table {
      recordings[name] = write.holding
    }
  }
}

// `before` is done before the program is opened, and each round before an export.
fn check_exports(before: [Write], rounds: [Writes]) {
  scenarios.run(main.main, autostart: false, () => {
    design = fixtures.lined_up(fixtures.nest_and_toy(), Recording.parse("a.csv", fixtures.walk))
    write_file("design.json", design.to_saved())
    write_file("mice/0.csv", fixtures.turned_walk)
    var now = Map<Text, Holding>()
    apply(before, edit now)
    (program, as_read) = (start(), now)
    for writes in rounds {
      apply(writes, edit now)
      remove_file("results.csv")
      screen = press(program, "e")
      changed = File.all.filter(file => now.get(file.file_name) != as_read.get(file.file_name))
      if changed.is_empty() {
        expect screen.contains(wrote) and exported() == printed_table()
      } else {
        expect changed.any(file => refuses(screen, file.file_name))
        expect read_file("results.csv") is none
      }
    }
  })
}

test "an export is the folder's table, or else names a recording that has changed" (
  before: Writes,
  rounds: Rounds,
) with scenarios {
  set_time_limit(120s)
  check_exports(before, [[]] + rounds)
}

test "an export notices each kind of file turn into each other, and back" with scenarios {
  set_time_limit(120s)
  was = Write { file: :first, holding: each(Holding.all) }
  check_exports([was], [[Write { file: :first, holding: each(Holding.all) }], [was]])
}

test "an export notices a new name, and a folder with no recordings left" with scenarios {
  scenarios.run(main.main, autostart: false, () => {
    program = export_demo()
    first_table = exported()
    remove_file("mice/mouse1.csv")
    write_file("mice/first.csv", demo_mouse(1))
    expect refuses(press(program, "e"), "first.csv")

    for name in ["first.csv", "mouse2.csv", "mouse3.csv"] { remove_file("mice/{name}") }
    expect refuses(press(program, "e"), "mouse1.csv") and exported() == first_table
  })
}
