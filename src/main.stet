// arena DESIGN FOLDER
//
// Scores a mouse's visits to zones, for each recording in a folder.
import cli
import io
import screen_io { ScreenIo }
import terminal
import extra/term_ui as ui
import ./app { App, EarlierTable }
import ./autosave { Autosave }
import ./design { Design }
import ./files { Problem, Replaceable }
import ./results
import ./study { Study }
import ./view

// Only the two functions that look at what they're replacing can write a file.
claim never uses files except [files.read, files.save_design, files.save_table]

// Draws the zones in DESIGN over the recordings in FOLDER, and scores visits to them.
data Options {
  design: cli.File,
  folder: cli.File,
  out: cli.File?,      // where the e key writes the results table (default: results.csv)
  prints_table: Bool,  // print the results table, and don't open the screen
} where out is none or not prints_table, "--table prints the results, so it takes no --out"

Options is cli.Cli {
  design as "DESIGN", folder as "FOLDER", prints_table as "--table"
}

// How long the program has to finish after a signal such as SIGTERM.
const time_to_stop = 5s

// `exported` is the table that this run last wrote.
data State { app: App, autosave: Autosave, exported: List<u8>? = none }

// The view knows nothing about files, so this writes them after it has handled a key.
fn write_files(edit state: State, options: Options) {
  // The design on the screen is saved, or else the alarm is up.
  claim state.autosave.latest == state.app.study.design
  claim state.app.alarm.is_empty() == (state.autosave.failure is none)

  if state.app.export is :wanted | :agreed(_) {
    out: Path = if options.out is some(file) { file.path() } else { "results.csv" }
    export(edit state, options.folder.path(), out)
  }

  state.autosave.keep(options.design.path(), state.app.study.design)
  if state.autosave.failure is not none and ui.is_pressed(:char('w')) {
    state.autosave.insist(options.design.path())
  }

  state.app.alarm = match state.autosave.failure {
    none => ""
    some(:changed_elsewhere) =>
      "Not saved: something else changed the design's file. Press w to overwrite it."
    some(:failed(reason)) => "Not saved: {reason}. Press w to try again."
  }
}

fn export(edit state: State, folder: Path, path: Path) {
  // No table is written until the folder has been found to hold just the batch that was scored.
  claim before files.save_table(_, _, _) {
    any files.check_unchanged(checked, batch) returned _ {
      checked == folder and identical(batch, (old state).app.study.batch.value)
    }
  }

  // Only this run's own table, or one that has just had a yes, is given up. A yes is used once.
  claim before files.save_table(_, _, replaceable) {
    replaceable.own == old state.exported
      and (replaceable.agreed is none
        or (old state.app.export is :agreed(earlier) and replaceable.agreed == earlier.contents))
  }

  claim state.app.export is :idle | :asking(_)
  claim state.exported == old state.exported or files.save_table returned _
  claim every files.save_table(_, written, _) returned _ { state.exported == written }

  edit app = state.app
  outcomes = app.batch_table else panic("the table is opened before it's exported")
  new_table = results.to_csv(app.study.design, app.study.batch.value, outcomes.value).into_bytes()
  agreed = if replace(edit app.export, :idle) is :agreed(earlier) { earlier.contents } else { none }
  {
    files.check_unchanged(folder, app.study.batch.value)
    files.save_table(path, new_table, Replaceable { own: state.exported, agreed })
  } catch problem {
    match problem {
      :needs_yes(contents) => app.export = :asking(EarlierTable {
        file: "{path.display()}",
        contents,
        has_changed: agreed is not none,
      })
      :failed(reason) => app.notice = "Not exported: {reason}."
    }

    return
  }

  app.notice = "Wrote the results to {path.display()}."
  state.exported = new_table
}

// Takes over the terminal, runs the view until it ends, and then puts the terminal back.
fn run_on_screen(edit state: State, options: Options) -> ui.Ending {
  (ending, received) = terminal.full_screen(time_to_stop, screen => with ScreenIo = screen.io() {
    keys_only = ui.Options { uses_mouse: false, uses_alt: false }
    ui.run(edit state, keys_only, (edit draft, edit provider) => with ui.View = edit provider {
      view.show(edit draft.app)
      write_files(edit draft, options)
    })
  }) catch e {
    fail Problem { message: "can't use the terminal: {e}" }
  }

  // If a signal stopped the program, it exits by that signal once main has returned.
  if received is some(signal) { Signals.exit_with_signal(signal) }
  ending
}

// The table is printed even if some recordings weren't scored, and then the exit code is 1.
fn print_table(options: Options) -> u8 {
  design = files.load_design(options.design.path())
    else fail Problem { message: "there's no design at {options.design}" }
  batch = files.load_batch(options.folder.path())
  outcomes = results.outcomes(design, batch)
  io.write_stdout(results.to_csv(design, batch, outcomes)) catch e {
    fail Problem { message: "can't print the table: {e}" }
  }

  unscored = outcomes.count(outcome => outcome is not :scored(_, _))
  if unscored == 0 { return 0 }
  io.report(1, "arena: {unscored} of {batch.size} recordings weren't scored")
}

fn edit_design(options: Options) -> u8 {
  design = files.load_design(options.design.path()) else Design {}
  study = Study(design, files.load_batch(options.folder.path()))
  var state = State { app: App(study), autosave: Autosave(design) }
  ending = run_on_screen(edit state, options)
  latest = state.app.study.design
  if state.autosave.failure is not none {
    Console.print(latest.to_saved())
    fail Problem { message: "the design wasn't saved, so it's printed above" }
  }

  // Somebody else may have replaced or removed the file since the last save.
  if latest != design and not files.holds_design(options.design.path(), latest) {
    Console.print(latest.to_saved())
    fail Problem { message: "your design can't be read back from its file, so it's printed above" }
  }

  match ending {
    :quit => 0
    :interrupted => 130  // as a shell reports Ctrl-C
  }
}

fn main() -> u8 {
  options = cli.read<Options>("arena") catch e { return cli.report(e) }
  (if options.prints_table { print_table(options) } else { edit_design(options) }) catch problem {
    io.report(1, "arena: {problem.message}")
  }
}
