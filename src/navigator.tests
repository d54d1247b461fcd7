fn navigator_at(phrase: Number) -> Navigator {
  var navigator = Navigator.new()
  navigator.arrive(phrase)
  navigator
}

test "a finding that's repeated or overtaken counts no move twice" {
  var navigator = navigator_at(9)
  for _ in 0..3 { navigator.move(:back(1)) }

  for finding in [Finding.route(0, [8]), :route(0, [8]), :route(0, [8, 7])] {
    navigator.receive(finding)
  }

  expect navigator.question() == :route(1, Position { phrase: 8 }, [:back(1), :back(1)])
  expect navigator.take_destination() is none
  navigator.receive(:route(1, [7, 6]))
  expect navigator.take_destination() == 6 and not navigator.is_moving()
}

test "a faulty server can't settle moves that were never made" {
  var navigator = navigator_at(9)
  navigator.move(:back(1))
  navigator.receive(each(Finding.route(0, [8, 7]), :route(1, [8])))
  expect navigator.settled == 0 and not navigator.has_moved
}

test "lines come in the order typed, though moves don't wait for a w" {
  var navigator = navigator_at(3)
  navigator.ask_where()
  navigator.move(:page(13))
  navigator.move(:page(14))
  navigator.ask_where()
  navigator.receive(:route(0, [none, 18]))
  expect navigator.take_destination() == 18

  navigator.receive(:whereabouts(18, "there"))
  expect navigator.take_lines().is_empty() and navigator.question() == :whereabouts(3)
  navigator.receive(:whereabouts(3, "here"))
  expect navigator.take_lines() == ["here", "no such page", "there"] and navigator.has_said_all()
}

test "commands that come before the first stream start from where it opens" {
  var navigator = Navigator.new()
  navigator.ask_where()
  navigator.move(:retrace)
  expect navigator.question() is none
  navigator.arrive(7)
  expect navigator.question() == :route(0, Position { phrase: 7 }, [:retrace])
  navigator.receive(:route(0, [none]))
  navigator.receive(:whereabouts(7, "here"))
  expect navigator.take_lines() == ["here", "nothing to return to"]
}
