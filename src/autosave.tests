// These run whole copies of the program on one simulated machine.
import server/scenarios { becomes_true, read_file, remove_file, wait, write_file }
import ./fixtures { draw_dot, lined_up, names_in, nest_and_toy, walk }
import ./lab { shows, start }
import ./main
import ./recording { Recording }

fn saved_names() -> List<Text> { names_in(read_file("design.json") else return []) }

test "of two technicians who draw at once, one is saved and the other is told" with scenarios {
  scenarios.run(main.main, autostart: false, () => {
    write_file("mice/a.csv", walk)
    (ann, bo) = (start(), start())
    ann.type_text(draw_dot("ann"))
    bo.type_text(draw_dot("bo"))
    expect becomes_true(5s, () => not saved_names().is_empty())

    (loser, name) = if saved_names() == ["ann"] { (bo, "bo") } else { (ann, "ann") }
    expect shows(loser, "Press w to overwrite it.") and not saved_names().has(name)
    loser.type_text("wq")
    expect loser.wait_for_exit(5s) == 0 and saved_names() == [name]
  })
}

test "a technician whose design was overwritten after it was saved is told at the end"
    with scenarios {
  scenarios.run(main.main, autostart: false, () => {
    write_file("mice/a.csv", walk)
    (ann, bo) = (start(), start())
    ann.type_text(draw_dot("ann"))
    expect becomes_true(5s, () => saved_names() == ["ann"])
    bo.type_text("{draw_dot("bo")}wq")
    expect bo.wait_for_exit(5s) == 0

    ann.type_text("q")
    expect ann.wait_for_exit(5s) == 1 and ann.terminal_output().contains(`"name": "ann"`)
    expect saved_names() == ["bo"]
  })
}

test "however the program ends, a changed design is in its file or else printed" with scenarios {
  scenarios.run(main.main, autostart: false, () => {
    write_file("mice/a.csv", walk)
    opened = lined_up(nest_and_toy(), Recording.parse("a.csv", walk)).to_saved()
    write_file("design.json", opened)
    program = start()
    is_changed = each(true, false)
    if is_changed {
      program.type_text(draw_dot())
      expect becomes_true(5s, () => saved_names().has("dot"))
    }

    // This is what somebody else then leaves in the file.
    mine = read_file("design.json") else panic("it was written")
    (left, is_mine) = each<(Text?, Bool)>(
      (mine, true),
      (mine.replace("\n", "\r\n"), true),
      (opened, not is_changed),
      (Design {}.to_saved(), false),
      (Text(mine.first_bytes(100)), false),
      (none, false),
    )
    if left is some(text) { write_file("design.json", text) } else { remove_file("design.json") }

    match each("q", "Ctrl-C", "SIGTERM") {
      "q" => program.type_text("q")
      "Ctrl-C" => program.type_text("\x03")
      else => program.signal(:term)
    }

    expect program.wait_for_exit(10s) is not none and read_file("design.json") == left
    is_printed = program.terminal_output().replace("\r", "").contains(mine)
    expect is_printed == (is_changed and not is_mine)
  })
}

test "a file that's put in the design's place outlasts more changes, even a name with a w"
    with scenarios {
  scenarios.run(main.main, autostart: false, () => {
    write_file("mice/a.csv", walk)
    program = start()
    other = each(Text(walk), nest_and_toy().to_saved())
    write_file("design.json", other)
    program.type_text(draw_dot())
    expect shows(program, "Press w to overwrite it.")

    program.type_text("c\rj5 5\r\rwall\rs2\ruq")
    expect program.wait_for_exit(5s) == 1 and read_file("design.json") == other
    expect program.terminal_output().contains(`"name": "wall"`)
  })
}

test "a crash or a bad disk during a save leaves the old design or the new one" with scenarios {
  scenarios.run(main.main, autostart: false, () => {
    write_file("mice/a.csv", walk)
    design = lined_up(nest_and_toy(), Recording.parse("a.csv", walk))
    write_file("design.json", design.to_saved())
    program = start()
    simulate(() => {
      program.type_text("{draw_dot()}q")
      wait(10s)
    })

    expect saved_names() == ["nest", "toy"] or saved_names() == ["nest", "toy", "dot"]

    // It never ends as if all were well with the change unsaved.
    if program.exit_code() == 0 { expect saved_names() == ["nest", "toy", "dot"] }
  })
}
