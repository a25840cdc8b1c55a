import ./phrase { Cue }

fn voices(offset: Int) -> List<Voice> {
  [Voice { cue: Cue { beat: 0, offset }, thickness: 1_000_000 }]
}

test "a player that's ready is told of every change, once and in order" {
  var queue = Queue()
  queue.set_loaded(Phrase(60))
  queue.add(Phrase(60), voices(1))
  queue.add_if_ready(Phrase(60), voices(2))
  queue.add(Phrase(60), [])
  expect not queue.is_empty() and queue.take_due() == [voices(1), voices(2), []]
  expect queue.is_empty()
}

test "a tap waits for its tape, but a slide doesn't, and nor does a tap on another phrase" {
  var queue = Queue()
  if each(false, true) { queue.set_loaded(Phrase(62)) }
  queue.add(Phrase(62), voices(1))
  queue.add(Phrase(60), voices(2))
  queue.add_if_ready(Phrase(60), voices(3))
  queue.add(Phrase(60), [])
  queue.set_loaded(Phrase(60))
  expect queue.take_due() == [voices(2), []] and queue.is_empty()
}
