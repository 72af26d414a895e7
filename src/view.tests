// A Session runs the view with no terminal.

test "the screen shows the three cribs" {
  var session = ui.Session.new((80, 24))
  frame = session.render((edit provider) => with ui.View = edit provider { show() })
  expect frame.text().contains(each("Window crib", "Middle crib", "Door crib"))
}
