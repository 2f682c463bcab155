// Runs the real main on a simulated machine, types into its terminal, and reads its screen and
// disk.
import extra/tui
import server/scenarios { HostProcess, becomes_true, main_host, read_file, start_command }
import ./design
import ./fields
import ./main
import ./printout
import ./sheet

pub fn on_machine(scene: fn()) { scenarios.run(main.main, autostart: false, scene) }

pub fn start(arguments: Str) -> HostProcess {
  program = start_command(arguments, has_terminal: true)
  press(program, "", "Sight line")
  program
}

pub fn screen(program: HostProcess) -> Text {
  var pane = tui.Pane.new(80, 24, 0)
  _ = pane.push(program.terminal_output().bytes)
  pane.frame(0).text()
}

pub fn title(program: HostProcess) -> Text {
  screen(program).lines()[0].cut_text("─").0.trim_prefix("╭").trim()
}

pub fn has_answered(program: HostProcess) -> Bool {
  ["Saved", "Not saved", "Replace it?"].any(answer => screen(program).contains(answer))
}

// Types the keys, and waits for the screen to show the text.
pub fn press(program: HostProcess, keys: Str, expected: Str) {
  program.type_text(keys)
  expect becomes_true(2s, () => screen(program).contains(expected))
}

// Clears the last notice first, since it may be the same one.
pub fn press_anew(program: HostProcess, keys: Str, expected: Str) {
  press(program, "\x7f", fields.hint(:height))
  press(program, keys, expected)
}

pub fn files() -> List<Text> { main_host().edit_disk(disk => disk.files.keys().sorted()) }

pub fn saved_height(name: Str) -> design.Length? {
  sheet.read_design(try read_file(name)).seat.height
}

pub fn has_front_cut(name: Str, cut: Str) -> Bool {
  read_file(name) is some(page)
    and printout.results(page)
      .any(row => row.starts_with("Front legs ×2") and row.ends_with(" {cut}"))
}
