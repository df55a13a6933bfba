// Helpers for the tests that run whole copies of the program on a simulated machine.
import extra/tui
import server/scenarios { HostProcess, becomes_true, start_command }

pub fn screen_of(program: HostProcess) -> Text {
  var pane = tui.Pane.new(80, 24, 0)
  _ = pane.push(program.terminal_output().bytes)
  pane.frame(0).text()
}

pub fn shows(program: HostProcess, text: Str) -> Bool {
  becomes_true(5s, () => screen_of(program).contains(text))
}

// Opens design.json over the recordings in mice/.
pub fn start() -> HostProcess {
  started = start_command("design.json mice", has_terminal: true)
  expect shows(started, ".csv (1 of")
  started
}
