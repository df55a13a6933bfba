// Types into the built program, PROGRAM, on a terminal of its own, and checks what it draws.
//
// This is one short job from start to finish. Whole screens are tested with a ui.Session.
import exec
import io
import net
import settings
import tasks
import extra/tui

// Plays the program's output on `screen`, which is a terminal emulator, until that shows `text`.
fn wait_for(terminal: net.Conn, edit screen: tui.Pane, text: Str) {
  while not screen.frame(0).text().contains(text) {
    output = tasks.limit_waits(10s, () => terminal.next()) catch _ { none }
    _ = screen.push(output else panic("it didn't show {text}, but {screen.frame(0).text()}"))
  }
}

fn main() {
  program = settings.program("PROGRAM") else panic("PROGRAM isn't set")
  options = exec.Start {
    input: :terminal,
    output: :terminal,
    rows: 24,
    columns: 80,
    input_permit: exec.any_input(),
  }

  io.make_folders("mice")
  io.save("mice/a.csv", "time,x,y\n0,0,0\n1,40,40\n")
  :started(child) = exec.start("{program} design.json mice", options) else panic("it didn't start")
  terminal = Exec.stream(child, :input) else panic("it has no terminal")
  var screen = tui.Pane.new(80, 24, 0)
  wait_for(terminal, edit screen, "x 20  y 20")
  terminal.add("\x1b[C".bytes)
  wait_for(terminal, edit screen, "x 21  y 20")
  terminal.add("s1\rb\rj40 40\r\rden\r".bytes)
  wait_for(terminal, edit screen, "Order")
  terminal.add("e".bytes)
  wait_for(terminal, edit screen, "Wrote the results")
  terminal.add("q".bytes)

  // Read to the end, since it can't end while the terminal's buffer is full.
  while tasks.limit_waits(10s, () => terminal.next()) is not none {}
  if not exec.wait_for_end(child) is :exited(0) { panic("it didn't end cleanly") }

  if not io.read_text("design.json").contains("den") { panic("the zone wasn't saved") }
  if not io.read_text("results.csv")
      .contains("a.csv,scored,1,1.000,all,0.000,1.000,1.000,1,0.000,1.000,0.000,1.000,den") {
    panic("the results are wrong")
  }
}
