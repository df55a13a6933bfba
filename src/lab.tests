// Helpers for the tests that run whole copies of the program on a simulated machine.
import extra/tui
import server/scenarios {
  HostProcess, becomes_true, read_file, run_command, start_command, wait, write_file,
}
import ./fixtures

pub const wrote = "Wrote the results to results.csv."

pub fn screen_of(program: HostProcess) -> Text {
  var pane = tui.Pane.new(80, 24, 0)
  _ = pane.push(program.terminal_output().bytes)
  pane.frame(0).text()
}

pub fn shows(program: HostProcess, text: Str) -> Bool {
  becomes_true(5s, () => screen_of(program).contains(text))
}

// Opens design.json over the recordings in mice/.
pub fn start() -> HostProcess {
  started = start_command("design.json mice", has_terminal: true)
  expect shows(started, ".csv (1 of")
  started
}

pub fn press(program: HostProcess, keys: Str) -> Text {
  program.type_text(keys)
  wait(1s)
  screen_of(program)
}

pub fn exported() -> Text { read_file("results.csv") else panic("there's no table") }

pub fn printed_table() -> Text { run_command("design.json mice --table").stdout }

// Returns the run that has just exported the demo.
pub fn export_demo() -> HostProcess {
  write_file("design.json", fixtures.demo_design)
  for (name, bytes) in fixtures.demo_mice { write_file("mice/{name}", bytes) }
  program = start()
  expect press(program, "e").contains(wrote)
  program
}
