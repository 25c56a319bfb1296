// Types into the built program, PROGRAM, on a terminal of its own, and checks what it draws.
//
// Keep this to what only the built program shows. Test whole screens with a ui.Session.
import exec
import io
import net
import settings
import tasks
import extra/tui

// Plays the program's output on `screen`, which is a terminal emulator, until that shows `text`.
fn wait_for(terminal: net.Conn, edit screen: tui.Pane, text: Str) {
  while not screen.frame(0).text().contains(text) {
    output = tasks.limit_waits(30s, () => terminal.next()) catch _ { none }
    _ = screen.push(output else panic("it didn't show {text}, but {screen.frame(0).text()}"))
  }
}

// Each step has some keys to type, and what the screen should then show. It ends by pressing q.
fn play(steps: [(Text, Text)]) {
  program = settings.program("PROGRAM") else panic("PROGRAM isn't set")
  options = exec.Start {
    input: :terminal,
    output: :terminal,
    rows: 24,
    columns: 80,
    input_permit: exec.any_input(),
  }

  :started(child) = exec.start("{program} 7", options) else panic("it didn't start")
  terminal = Exec.stream(child, :input) else panic("it has no terminal")
  var screen = tui.Pane.new(80, 24, 0)
  wait_for(terminal, edit screen, "World 7")
  for (keys, text) in steps {
    terminal.add(keys.bytes)
    wait_for(terminal, edit screen, text)
  }

  terminal.add("q".bytes)

  // Read to the end, since it can't end while the terminal's buffer is full.
  while tasks.limit_waits(30s, () => terminal.next()) is not none {}
  if not exec.wait_for_end(child) is :exited(0) { panic("it didn't end cleanly") }
}

// A thousand centuries are the longest that a history can get.
fn main() {
  play([
    ("", "Year 2 "),
    ("N".repeat(1000), "The chronicle ends at year 100000."),
    ("[S", "Saved up to year 99990."),
    ("p", "Year 100000 "),
    ("Nn \r", "rests on"),
    ("s", "Saved up to year 100000."),
  ])
  if not io.read_text("chronicles/world-7.md").contains("The False Dawn") {
    panic("the saved chronicle has no revised golden age")
  }

  play([
    ("[", " of 100000 "),
    ("S", "Not saved: world-7.json goes up to year 100000. Move it away first."),
    ("c\x1b[H\r", "Seven realms were founded in 1"),
    ("s", "Saved"),
  ])

  // Wyrlow is the largest realm in that year, and has had over 1,500 reigns.
  play([
    ("r", "Wyrlow, nine provinces"),
    ("\r", "Wyrlow holds nine provinces"),
    ("\x1b[C", "King Ivo I (1–43), founder"),
    ("\x1b[B".repeat(1000) + "\x1b[F", "Queen Katla LXXIX (since 99989)"),
    ("\x1b[C", "Wyrlow: Stories"),
    ("e", "Wrote world-7-Wyrlow.md."),
  ])
  if not io.read_text("chronicles/world-7-Wyrlow.md").contains("Katla LXXIX (since 99989), heir.") {
    panic("the handout lacks the latest reign")
  }
}
