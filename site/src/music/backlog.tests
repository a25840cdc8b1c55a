import ./phrase { Cue }

fn layer(beat: Int, offset: Int = 0) -> Voice {
  Voice { cue: Cue { beat, offset }, thickness: 1_000_000 }
}

test "a voice that moves along its note waits in its new place, unless it has had a grain" {
  var backlog = Backlog { waiting: [layer(1)] }
  backlog.follow([layer(0), layer(1)], [layer(0, offset: 9), layer(1, offset: 9), layer(2)])
  expect backlog == Backlog { waiting: [layer(1, offset: 9), layer(2)] }
}

test "layers that are lifted get a grain each, and those that slide to another note share one" {
  pressed = [layer(0), layer(0, offset: 9)]
  var lifted = Backlog { waiting: pressed }, slid = Backlog { waiting: pressed }
  lifted.follow(pressed, [])
  expect lifted == Backlog { passed: pressed.map(it => Due { voice: it }) }
  slid.follow(pressed, [layer(1), layer(1)])
  expect slid.passed == [Due { voice: layer(0), layers: 2 }]
    and slid.waiting == [layer(1), layer(1)]
}
