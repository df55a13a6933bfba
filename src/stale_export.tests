// An export after the folder has changed, in whole copies of the program.
import server/scenarios { HostProcess, read_file, remove_file, write_file }
import ./fixtures { demo_mouse }
import ./lab { export_demo, exported, press, printed_table, screen_of, wrote }
import ./main

fn refuses(screen: Str, name: Str) -> Bool {
  screen.contains("Not exported: {name} ") and screen.contains("Open the program again.")
}

fn with_row(text: Str) -> Text { "{text}90.1,5,5\n" }

test "an export writes nothing while a recording isn't as it was read" with scenarios {
  set_time_limit(120s)
  scenarios.run(main.main, autostart: false, () => {
    program = export_demo()
    first_table = exported()
    _ = press(program, "\rs1\r")
    changes: List<(Text, Text?)> = [
      ("mouse4.csv", demo_mouse(1)),
      ("mouse2.csv", with_row(demo_mouse(2))),
      ("mouse2.csv", demo_mouse(2).replace("\n0,3.8,", "\n0,3.9,")),
      ("mouse2.csv", none),
    ]
    for (name, contents) in changes {
      if contents is some(text) {
        write_file("mice/{name}", text)
      } else {
        remove_file("mice/{name}")
      }

      expect refuses(press(program, "e"), name) and exported() == first_table
      remove_file("mice/mouse4.csv")
      write_file("mice/mouse2.csv", demo_mouse(2))
    }

    write_file("mice/notes.txt", "Cage 3 was noisy.")
    expect press(program, "e").contains(wrote)
    expect exported() != first_table and exported() == printed_table()
  })
}

test "a yes replaces nothing if a recording changed during the question" with scenarios {
  scenarios.run(main.main, autostart: false, () => {
    program = export_demo()
    edited = exported().replace("18.300", "18.000")
    write_file("results.csv", edited)
    expect press(program, "e").contains("Replace the earlier table?")
    write_file("mice/mouse1.csv", with_row(demo_mouse(1)))
    expect refuses(press(program, "y"), "mouse1.csv") and exported() == edited
  })
}

test "a long name leaves room to say what to do" with scenarios {
  scenarios.run(main.main, autostart: false, () => {
    program = export_demo()
    name = "2027-01-08_openfield_cohortA_day2_mouse4.csv"
    write_file("mice/{name}", demo_mouse(1))
    expect refuses(press(program, "e").words().list().join(" "), name)
  })
}
