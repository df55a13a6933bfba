// These tests run the real main on a fake terminal. Time is simulated, so waiting takes no time.
import sockets { FakeSignals }
import system { FakeDisk, FakeEnv, FakeLog, FakeStdin, FakeStdout }
import unix { FakeTerminal }
import ./fixtures {
  draw_dot, edge_walk, line_up_at_an_angle, lined_up, names_in, nest_and_toy, place, turned_walk,
  walk,
}
import ./recording { Recording }

// Only the first recording is lined up.
fn lab_disk() -> FakeDisk {
  var disk = FakeDisk.new()
  design = lined_up(nest_and_toy(), Recording.parse("a.csv", walk))
  disk.files["design.json"] = design.to_saved().into_bytes()
  disk.files["mice/a.csv"] = copy walk.bytes
  disk.files["mice/b.CSV"] = copy turned_walk.bytes
  disk.files["mice/notes.txt"] = copy "not a recording".bytes
  disk
}

with Env = FakeEnv { vars: Map(), arguments: ["design.json", "mice"] },
  Fs, Disk, FileInfo, FileControl = lab_disk(),
  Log = FakeLog.new(),
  Signals = FakeSignals.new(),
  Stdin = FakeStdin { input: [], stays_open: true },
  Stdout, Console = FakeStdout.new(),
  Terminal = FakeTerminal.new()

test "q quits, and the terminal is put back" {
  // If the q were lost, the program would rightly keep running.
  run_as_written()
  Stdin.after(1s, "+")
  Stdin.after(2s, "q")
  expect main() == 0 and Terminal.mode is :normal
  expect Stdout.out.contains("a.csv")
}

test "Ctrl-C isn't a success" {
  run_as_written()
  Stdin.after(1s, "\x03")
  expect main() == 130
}

test "the terminal is put back after SIGTERM" {
  run_as_written()  // If the signal were lost, the program would rightly keep running.
  Signals.after(1s, :term)
  _ = main()
  expect Terminal.mode is :normal and Signals.exit_signal == :term
}

test "it says so if there's no terminal" {
  Terminal.attached = false
  expect main() == 1 and Log.lines.any(line => line.contains("can't use the terminal"))
}

test "a change is saved at once, so a signal loses nothing" {
  run_as_written()
  Stdin.after(1s, draw_dot())
  Signals.after(2s, :term)
  _ = main()
  expect names_in(Fs.files["design.json"]) == ["nest", "toy", "dot"]
}

test "a new design's file is made by its first change" {
  run_as_written()
  _ = Fs.files.swap_remove("design.json")
  is_drawn = each(false, true)
  Stdin.after(1s, if is_drawn { "{draw_dot()}q" } else { "q" })
  expect main() == 0 and Fs.files.has("design.json") == is_drawn
}

test "a design that can't be saved is reported, and printed at the end" {
  run_as_written()
  Fs.free_bytes = 0
  Stdin.after(1s, draw_dot())
  Stdin.after(2s, "wq")
  expect main() == 1 and names_in(Fs.files["design.json"]) == ["nest", "toy"]
  expect Stdout.out.contains("Not saved") and Stdout.out.contains(`"name": "dot"`)
}

test "an unsaved design is printed however the program ends" {
  run_as_written()
  Fs.free_bytes = 0
  Stdin.after(1s, draw_dot())
  match each("Ctrl-C", "SIGTERM", "end of input") {
    "Ctrl-C" => Stdin.after(2s, "\x03")
    "SIGTERM" => Signals.after(2s, :term)
    else => Stdin.stays_open = false
  }

  expect main() == 1 and Stdout.out.contains(`"name": "dot"`)
}

test "a design that can't be read isn't taken for a new one" {
  run_as_written()
  Fs.denied.push("design.json")
  Stdin.after(1s, "{draw_dot()}q")
  expect main() == 1 and Log.lines.any(line => line.contains("can't read the design"))
  expect names_in(Fs.files["design.json"]) == ["nest", "toy"]
}

test "a recording that can't be opened still has its row" {
  Fs.denied.push("mice/b.CSV")
  Env.arguments.push("--table")
  expect main() == 1 and Stdout.out.lines()[2].starts_with("b.CSV,unreadable: ")
}

test "a recording that can't be opened stops an export only if it could be before" {
  run_as_written()
  Fs.denied.push("mice/b.CSV")
  Stdin.after(1s, "e")
  Stdin.after(2s, "q")
  expect main() == 0 and Fs.files["results.csv"].utf8_lossy().contains("b.CSV,unreadable: ")

  batch = files.load_batch("mice")
  Fs.denied.push(each("mice/a.csv", "mice"))
  expect files.check_unchanged("mice", batch) fails files.NotExported.failed(_)
}

test "an export that the disk refuses is reported" {
  run_as_written()
  Fs.free_bytes = 0
  Stdin.after(1s, "e")
  Stdin.after(2s, "q")
  expect main() == 0 and Stdout.out.contains("Not exported") and not Fs.files.has("results.csv")
}

test "a file that isn't a design is left alone" {
  run_as_written()
  Env.arguments = ["mice/a.csv", "mice"]
  expect main() == 1 and Fs.files["mice/a.csv"] == walk
}

test "e writes the table, and replaces an earlier one" {
  run_as_written()
  Stdin.after(1s, "e\rs3\re")
  Stdin.after(2s, "q")
  expect main() == 0 and Stdout.out.contains("Wrote the results to results.csv.")
  expect Fs.files["results.csv"].utf8_lossy().lines()[1..] == [
    "a.csv,scored,3,1.000,all,0.000,15.000,15.000,1,2.000,8.000,5.000,13.000,1,2.000,8.000,5.000,5.000,toy > nest",
    "b.CSV,not lined up,,,,,,,,,,,,,,,,,",
  ]
}

test "a table with a zone named + arm is replaced by the next export, and isn't a recording" {
  run_as_written()
  Env.arguments.extend(["--out", "mice/results.csv"])
  Stdin.after(1s, "\tn+ arm\re\rs3\re")
  Stdin.after(2s, "q")
  expect main() == 0 and not Stdout.out.contains("Not exported")

  Stdout.out.clear()
  Env.arguments = ["design.json", "mice", "--table"]
  expect main() == 1 and Fs.files["mice/results.csv"] == Stdout.out
}

test "an export never replaces a recording or the design" {
  run_as_written()
  out = each("mice/a.csv", "design.json")
  before = Fs.files[out]
  Env.arguments.extend(["--out", out])
  Stdin.after(1s, "e")
  Stdin.after(2s, "q")
  expect main() == 0 and Stdout.out.contains("Not exported") and Fs.files[out] == before
}

test "--table prints a row for each recording, and fails if one wasn't scored" {
  Env.arguments.push("--table")
  expect main() == 1 and Log.lines == ["arena: 1 of 2 recordings weren't scored"]
  expect Stdout.out.lines()[1..] == [
    "a.csv,scored,2,1.000,all,0.000,15.000,15.000,2,4.000,6.000,5.000,0.000,1,2.000,8.000,5.000,5.000,nest > toy > nest",
    "b.CSV,not lined up,,,,,,,,,,,,,,,,,",
  ]
}

test "a zone keeps its border through A, new landmarks, an export and quitting" {
  run_as_written()
  Fs.files["design.json"] = copy fixtures.demo_design
  Fs.files["edges/edge.csv"] = edge_walk().into_bytes()
  Fs.files["edges/later.csv"] = edge_walk(10).into_bytes()
  Env.arguments = ["design.json", "edges"]
  Stdin.after(1s, "{line_up_at_an_angle()}b{place(["150 100", "250 200"])}new\rA")
  Stdin.after(2s, "m{place(["160 70", "433 481"])}e")
  Stdin.after(3s, "q")
  expect main() == 0

  Stdout.out.clear()
  Env.arguments.push("--table")
  expect main() == 0 and Fs.files["results.csv"] == Stdout.out

  // The new zone's five cells come just before the order.
  boxes = Stdout.out.lines()[1..].map(row => row.split(',').list().last_items(6)[..5].join(" "))
  expect boxes == ["1 3.900 0.000 0.000 0.000", "1 3.900 0.000 0.000 0.000"]
}

test "the stand-in is saved, and covers the whole batch in the printed table" {
  run_as_written()
  Fs.files["design.json"] = copy fixtures.demo_design
  for mouse in 1..=2 {
    Fs.files["lost/{mouse}.csv"] = fixtures.demo_mouse_with(mouse, "0").into_bytes()
    Fs.files["blank/{mouse}.csv"] = fixtures.demo_mouse(mouse).into_bytes()
  }

  Env.arguments = ["design.json", "blank", "--table"]
  expect main() == 0
  expected = replace(edit Stdout.out, "")

  Env.arguments = ["design.json", "lost"]
  Stdin.after(1s, "Az0\re")
  Stdin.after(2s, "q")
  expect main() == 0 and Fs.files["results.csv"] == expected

  Stdout.out.clear()
  Env.arguments.push("--table")
  expect main() == 0 and Stdout.out == expected
}

test "a test's settings are saved, and a recording that's short doesn't fail the printed table" {
  run_as_written()
  Fs.files["design.json"] = copy fixtures.demo_design
  for mouse in 1..=2 {
    Fs.files["two/{mouse}.csv"] = fixtures.demo_mouse(mouse).into_bytes()
  }

  Env.arguments = ["design.json", "two"]
  Stdin.after(1s, "f40\rd60\ri20\re")
  Stdin.after(2s, "q")
  expect main() == 0

  Stdout.out.clear()
  Env.arguments.push("--table")
  expect main() == 0 and Fs.files["results.csv"] == Stdout.out
  expect Stdout.out.lines().size == 9
    and Stdout.out.lines().count(row => row.contains("s short")) == 4
}

test "a join is saved over an older design, and is in the printed table" {
  run_as_written()
  Fs.files["design.json"] = copy fixtures.demo_design
  Fs.files["one/1.csv"] = fixtures.demo_mouse(1).into_bytes()
  Env.arguments = ["design.json", "one"]
  Stdin.after(1s, "\tnSE\r")
  Stdin.after(2s, "q")
  expect main() == 0 and Stdout.out.contains("joined")
  expect names_in(Fs.files["design.json"]) == ["SE", "toy", "NW", "NE", "SW"]

  Stdout.out.clear()
  Env.arguments.push("--table")
  expect main() == 0 and Stdout.out.contains(",90.000,6,23.500,63.000,3.500,14.500,")
}

test "an earlier table or a hidden file in the folder isn't taken for a recording" {
  Env.arguments.push("--table")
  Fs.files["mice/b.CSV"] = results.to_csv(nest_and_toy(), [], []).into_bytes()
  Fs.files["mice/._a.csv"] = [0]
  expect main() == 0 and Stdout.out.lines().size == 2
}

test "A lines up recordings with other headings for time, and none in a subfolder" {
  run_as_written()
  Fs.files["design.json"] = copy fixtures.demo_design
  for (name, bytes) in fixtures.demo_mice { Fs.files["demo/{name}"] = copy bytes }
  for (name, heading) in [("a.csv", "time_s"), ("b.csv", "Seconds"), ("old/c.csv", "time")] {
    Fs.files["demo/{name}"] = fixtures.demo_mouse(1).replace("time", heading).into_bytes()
  }

  Env.arguments = ["design.json", "demo"]
  Stdin.after(1s, "A")
  Stdin.after(2s, "q")
  expect main() == 0
  expect Stdout.out.contains("Lined up 2 more recordings. Skipped 1 that's in no zone: mouse3.csv.")

  Stdout.out.clear()
  Env.arguments.push("--table")
  expect main() == 1 and Stdout.out.lines()[1..].size == 5
  for i, name in ["a.csv", "b.csv"] {
    expect Stdout.out.lines()[i + 1]
      .starts_with("{name},scored,5,1.000,all,0.000,90.000,90.000,3,18.300,68.200,3.500,")
  }
}

test "--table takes no --out" {
  Env.arguments.extend(["--table", "--out", "x.csv"])
  expect main() == 2 and Stdout.out.is_empty() and not Fs.files.has("x.csv")
  expect Log.lines.any(line => line.contains("--table prints the results, so it takes no --out"))
}

test "--table needs a valid design and a folder of recordings" {
  Fs.files["empty/notes.txt"] = []
  (design, folder, complaint) = each(
    ("none.json", "mice", "there's no design"),
    ("mice/a.csv", "mice", "isn't a valid design"),
    ("design.json", "rats", "can't list the recordings"),
    ("design.json", "empty", "has no .csv or .tsv recordings"),
  )
  Env.arguments = [design, folder, "--table"]
  expect main() == 1 and Log.lines.any(line => line.contains(complaint))
}
