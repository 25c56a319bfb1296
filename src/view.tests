// A Session runs the view with no terminal.

test "the screen shows the world's number, its island and the keys" {
  var session = ui.Session.new((80, 24))
  state = App(7)
  screen = session.render((edit provider) => with ui.View = edit provider { show(state) }).text()
  expect screen.contains("World 7") and screen.contains("▀▀▀") and screen.contains("quit")
}
