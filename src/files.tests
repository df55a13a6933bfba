// What an export does to the file that's in its way, in whole copies of the program.
import server/scenarios { HostProcess, read_file, remove_file, wait, write_file }
import ./design { Design }
import ./fixtures { lined_up, nest_and_toy, table_of, walk }
import ./lab { export_demo, exported, press, printed_table, screen_of, start, wrote }
import ./main

const question = "Replace the earlier table?"
const declined = "Nothing was exported."

fn asks(screen: Str) -> Bool { screen.contains(question) and screen.contains("results.csv") }

fn quit(program: HostProcess) {
  program.type_text("q")
  expect program.wait_for_exit(5s) == 0
}

fn with_genotype(table_text: Str) -> Text {
  var edited = ""
  for i, line in table_text.lines() {
    edited.add("{line},{if i == 0 { "genotype" } else { "wt" }}\n")
  }

  edited
}

test "an export asks before it wipes out a column that was added to the table" with scenarios {
  scenarios.run(main.main, autostart: false, () => {
    program = export_demo()
    plain = exported()
    write_file("results.csv", with_genotype(plain))
    screen = press(program, "e")
    expect exported() == with_genotype(plain) and asks(screen)
    expect press(program, each("n", "\x1b")).contains(declined)
    expect exported() == with_genotype(plain)

    expect press(program, "ey").contains(wrote) and exported() == plain
    expect press(program, "\rs1\re").contains(wrote)
    expect exported() != plain and exported() == printed_table()
  })
}

test "a later run asks only if its table differs, and asks again if the file changes"
    with scenarios {
  scenarios.run(main.main, autostart: false, () => {
    quit(export_demo())
    first_table = exported()

    second = start()
    expect press(second, "e").contains(wrote)
    quit(second)

    third = start()
    screen = press(third, "s1\re")
    expect exported() == first_table and asks(screen)
    write_file("results.csv", "{first_table}mouse4.csv\n")
    expect asks(press(third, "y")) and exported() == "{first_table}mouse4.csv\n"
    expect press(third, "y").contains(wrote) and exported() == printed_table()
  })
}

test "an export asks before it replaces a table from before there were bins" with scenarios {
  scenarios.run(main.main, autostart: false, () => {
    quit(export_demo())
    earlier =
      "\u{feff}recording,status,min_samples,max_gap_s,length_s,order\na.csv,not lined up,,,,\n"
    write_file("results.csv", earlier)
    program = start()
    expect asks(press(program, "e")) and exported() == earlier
    expect press(program, "y").contains(wrote) and exported() == printed_table()
  })
}

// What somebody else does to the table's file.
type Meddling =
  | leave
  | add_column
  | add_row
  | put_back_first
  | put_new_table
  | put_recording
  | empty
  | remove

// The technician sets the stay, and presses e. If there's a question, each reply answers it.
data Round { is_new_run: Bool, stay: Stay, before: Meddling, replies: Replies }
data Reply { before: Meddling, is_yes: Bool }

type Stay = Int where 1 <= it <= 3
type Replies = List<Reply> where it.size <= 3
type Rounds = List<Round> where it.size <= 4

fn design_with(stay: Stay) -> Design {
  var design = lined_up(nest_and_toy(), Recording.parse("a.csv", walk))
  design.rules.min_samples = stay
  design
}

fn table_for(stay: Stay) -> Text {
  table_of(design_with(stay), [Recording.parse("a.csv", walk)])
}

// Returns what's then in the file.
fn meddle(meddling: Meddling, stay: Stay) -> Text? {
  found = read_file("results.csv")
  earlier = if found is some(text) and text.contains("status") { text } else { table_for(1) }
  left: Text? = match meddling {
    :leave => found
    :add_column => with_genotype(earlier)
    :add_row => "{earlier}b.csv\n"
    :put_back_first => table_for(1)
    :put_new_table => table_for(stay)
    :put_recording => Text(walk)
    :empty => Text("")
    :remove => none
  }

  if left is some(text) { write_file("results.csv", text) } else { remove_file("results.csv") }
  left
}

// Returns whether the table was written. `own` is what this run last wrote.
fn check_round(program: HostProcess, round: Round, own: Text?) -> Bool {
  new_table = table_for(round.stay)
  var found = meddle(round.before, round.stay), agreed: Text? = none
  var screen = press(program, "s{round.stay}\re")
  for reply in round.replies + [Reply { before: :leave, is_yes: false }] {
    if found is none or found == "" or found == new_table or found == own or found == agreed {
      expect screen.contains(wrote) and not asks(screen) and exported() == new_table
      return true
    }

    expect read_file("results.csv") == found
    if found == Text(walk) {
      expect screen.contains("holds something else") and not asks(screen)
      return false
    }

    expect asks(screen)
    agreed = found
    found = meddle(reply.before, round.stay)
    screen = press(program, if reply.is_yes { "y" } else { "n" })
    if not reply.is_yes { break }
  }

  expect screen.contains(declined) and not asks(screen) and read_file("results.csv") == found
  false
}

fn check_rounds(rounds: [Round]) {
  scenarios.run(main.main, autostart: false, () => {
    write_file("mice/a.csv", walk)
    write_file("design.json", design_with(1).to_saved())
    var program = start(), own: Text? = none
    for round in rounds {
      if round.is_new_run {
        quit(program)
        (program, own) = (start(), none)
      }

      if check_round(program, round, own) { own = table_for(round.stay) }

      // With no question open, y agrees to nothing.
      left = read_file("results.csv")
      _ = press(program, "y\r")
      expect read_file("results.csv") == left
    }
  })
}

test "an export replaces just what this run wrote, or what the technician said yes to" (
  rounds: Rounds,
) with scenarios {
  set_time_limit(120s)
  check_rounds(rounds)
}

test "a yes covers only the file that was asked about, and only once" with scenarios {
  set_time_limit(120s)
  yes = Reply { before: :leave, is_yes: true }
  reply = Reply { before: each(Meddling.all), is_yes: each(true, false) }
  check_rounds([
    Round { is_new_run: false, stay: 2, before: :put_back_first, replies: [reply, yes] },
    Round { is_new_run: false, stay: 3, before: :put_back_first, replies: [] },
  ])
}

test "of two technicians who export at once, one writes and the other is asked" with scenarios {
  scenarios.run(main.main, autostart: false, () => {
    write_file("mice/a.csv", walk)
    write_file("design.json", design_with(1).to_saved())
    (ann, bo) = (start(), start())
    _ = press(bo, "s2\r")
    ann.type_text("e")
    bo.type_text("e")
    wait(1s)

    (first, second) = if exported() == table_for(1) { (ann, bo) } else { (bo, ann) }
    expect screen_of(first).contains(wrote) and asks(screen_of(second))
    expect press(second, "y").contains(wrote) and asks(press(first, "e"))
  })
}
