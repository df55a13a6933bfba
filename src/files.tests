// What an export does to the file that's in its way, in whole copies of the program.
import server/scenarios { HostProcess, read_file, run_command, wait, write_file }
import ./fixtures
import ./lab { screen_of, start }
import ./main

const question = "Replace the earlier table?"
const wrote = "Wrote the results to results.csv."
const declined = "Nothing was exported."

fn press(program: HostProcess, keys: Str) -> Text {
  program.type_text(keys)
  wait(1s)
  screen_of(program)
}

fn asks(screen: Str) -> Bool { screen.contains(question) and screen.contains("results.csv") }

fn quit(program: HostProcess) {
  program.type_text("q")
  expect program.wait_for_exit(5s) == 0
}

fn exported() -> Text { read_file("results.csv") else panic("there's no table") }

fn printed_table() -> Text { run_command("design.json mice --table").stdout }

fn with_genotype(table_text: Str) -> Text {
  var edited = ""
  for i, line in table_text.lines() {
    edited.add("{line},{if i == 0 { "genotype" } else { "wt" }}\n")
  }

  edited
}

// Returns the run that has just exported the demo.
fn export_demo() -> HostProcess {
  write_file("design.json", fixtures.demo_design)
  for (name, bytes) in fixtures.demo_mice { write_file("mice/{name}", bytes) }
  program = start()
  expect press(program, "e").contains(wrote)
  program
}

test "an export asks before it wipes out a column that was added to the table" with scenarios {
  scenarios.run(main.main, autostart: false, () => {
    program = export_demo()
    plain = exported()
    write_file("results.csv", with_genotype(plain))
    screen = press(program, "e")
    expect exported() == with_genotype(plain) and asks(screen)
    expect press(program, each("n", "\x1b")).contains(declined)
    expect exported() == with_genotype(plain)

    expect press(program, "ey").contains(wrote) and exported() == plain
    expect press(program, "\rs1\re").contains(wrote)
    expect exported() != plain and exported() == printed_table()
  })
}

test "a later run asks only if its table differs, and asks again if the file changes"
    with scenarios {
  scenarios.run(main.main, autostart: false, () => {
    quit(export_demo())
    first_table = exported()

    second = start()
    expect press(second, "e").contains(wrote)
    quit(second)

    third = start()
    screen = press(third, "s1\re")
    expect exported() == first_table and asks(screen)
    write_file("results.csv", "{first_table}mouse4.csv\n")
    expect asks(press(third, "y")) and exported() == "{first_table}mouse4.csv\n"
    expect press(third, "y").contains(wrote) and exported() == printed_table()
  })
}
