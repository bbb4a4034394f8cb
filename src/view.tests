// A Session runs the view with no terminal.
import ./setter

test "the legend explains every kind of hold" {
  var session = ui.Session.new((80, 24)), game = Game.new(setter.set_route(1, :easy))
  frame = session.render((edit provider) => with ui.View = edit provider { show(edit game) })
  for kind in Kind.all { expect frame.text().contains("{kind.glyph} {kind.name}") }
}
