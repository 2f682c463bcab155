// chair-legs [SHEET]
//
// Opens the bench sheet if it's there, and runs the worksheet until the maker quits.
import cli
import io
import json
import screen_io { ScreenIo }
import terminal
import extra/term_ui as ui
import ./app { App }
import ./sheet
import ./sheet_file { SheetFile }
import ./sheet_name { SheetName }
import ./view

claim never uses files except [
  sheet_file.open,
  sheet_file.holds,
  sheet_file.design_in,
  SheetFile.save,
]

claim never uses SheetFile.save except [show]

// A chair maker's worksheet for drilling angles and lengths to cut.
data Options {
  sheet: cli.File?,  // the bench sheet to open and save, which is chair.svg unless you name one
}

Options is cli.Cli { sheet as "SHEET" }

// How long the program has to finish after a signal such as SIGTERM.
const time_to_stop = 5s

// One pass of the view.
fn show(edit state: App) {
  // A file that's stale, or that she hasn't seen, is replaced only when she presses y.
  claim before SheetFile.save(_, _, _, replaces) {
    not replaces or last ui.is_pressed(key: :char('y')) returned true
  }

  // A save goes to the file in the title or to its next version.
  claim before SheetFile.save(_, written, _, _) {
    last App.name_of(_, _) returned some(name) and written.path == name.path
  }

  // That's the name that she opened, or a name in the same folder. No limit in package.stet can say
  // so.
  claim identical(state.file.name.given, (old state).file.name.given)
  claim before SheetFile.save(_, written, _, _) {
    sheet_name.is_allowed(written.path, (old state).file.name.given)
  }

  // It quits only if she presses d, or has just saved, or has nothing to lose.
  claim before ui.quit() {
    last ui.is_pressed(key: :char('d')) returned true
      or last App.save returned true
      or last App.is_safe_on_disk returned true
  }

  view.show(edit state)
}

// Takes over the terminal, runs the view until it ends, and then puts the terminal back.
fn run_on_screen(edit state: App) -> ui.Ending {
  (ending, received) = terminal.full_screen(time_to_stop, screen => with ScreenIo = screen.io() {
    ui.run(
      edit state,
      ui.Options { uses_mouse: false, uses_alt: false },
      (edit draft, edit provider) => with ui.View = edit provider { show(edit draft) },
    )
  })

  // If a signal stopped the program, it exits by that signal once main has returned.
  if received is some(signal) { Signals.exit_with_signal(signal) }
  ending
}

fn main() -> u8 {
  // Every name in a run comes from the one that she opened.
  claim SheetName.new.calls.size <= 1
  claim before run_on_screen(state) {
    any sheet_file.open(opened) returned _ {
      opened.path == sheet_name.path_of(state.file.name.given)
    }
  }

  options = cli.read<Options>("chair-legs") catch e { return cli.report(e) }
  name = SheetName(if options.sheet is some(named) { named.setting() } else { "chair.svg" })
  file = sheet_file.open(name) catch e {
    return io.report(1, match e {
      io.Error(problem) => "chair-legs: {problem}"
      sheet.NotASheet(_) => "chair-legs: {name.title()} isn't a bench sheet, so it's left alone"
      json.Error(problem) => "chair-legs: the design in {name.title()} is damaged: {problem}"
    })
  }

  var state = App.new(file)
  ending = run_on_screen(edit state) catch e {
    return io.report(1, "chair-legs: can't use the terminal: {e}")
  }

  // An experiment shouldn't replace a good sheet unasked, but it shouldn't vanish either.
  for change in state.unsaved_changes() { Console.print("Not saved: {change}") }

  match ending {
    :quit => 0
    :interrupted => 130  // as a shell reports Ctrl-C
  }
}
