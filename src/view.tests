// A Session runs the view with no terminal.

test "the legend explains every kind of hold" {
  var session = ui.Session.new((80, 24))
  frame = session.render((edit provider) => with ui.View = edit provider { show() })
  for kind in Kind.all { expect frame.text().contains("{kind.glyph} {kind.name}") }
}
