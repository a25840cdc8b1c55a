// Plays the fingers and the loops. Each part has a player and a queue, and a tap goes from one to
// the other in two steps: `queue_changes` sees that the part's voices have changed and queues them,
// and `keep_playing` hands them to the player.
import browser
import sound
import worker
import ../loops/sounding { touches_after }
import ../music/grains { Granulator }
import ../music/queue { Queue }
import ../music/tape
import ./audio
import ./fingers
import ./hall
import ./history
import ./looper
import ./mix
import ./parts { Part, voices_in, voices_with }

const crowd_lead = 100ms

// The way in to the hall, once that has been built.
var entrance: AudioNode? = none

// There's one for each part.
var queues = [Queue(), Queue()]

task watch_the_table {
  _ = await all(() => await queue_changes(:at_once), () => await queue_changes(:ahead))
}

// Only a press or a lift is worth waiting for a tape.
fn queue_changes(part: Part) {
  loop {
    (sounding, played, finger_count) = (voices_in(part), history.played, mix.touches.size)
    await until voices_in(part) != sounding or history.played != played
    if mix.touches.size != finger_count {
      @queues[Int(part)].add(history.played, voices_in(part))
    } else {
      @queues[Int(part)].add_if_ready(history.played, voices_in(part))
    }
  }
}

// Sounds what the loops passed over while the page was too busy to look. The layers are found in a
// worker, or catching up would make the next tick late too.
task queue_what_loops_skipped {
  loop {
    await until looper.has_skipped
    (played, moves, places) = (history.played, fingers.dough.moves, looper.take_skipped())
    found = await worker.run(() => places.map(it => touches_after(played, moves, it))) else return
    if looper.is_paused or history.played != played { continue }

    // It ends with where the loops are now.
    part = parts.loops_part
    for loop_touches in found + [mix.loop_touches] {
      @queues[Int(part)].add_if_ready(played, voices_with(loop_touches, part))
    }
  }
}

task play_touches {
  run while audio.is_awake

  if audio.context is some(context) { await play_at_once(context) }
  audio.give_up()
}

// It gets ready at the first loop, so that a crowd doesn't have to wait for it.
task play_crowds {
  await until @entrance is not none and not looper.loops.is_empty()
  if (audio.context, @entrance) is (some(context), some(door)) { await play_ahead(context, door) }
  audio.give_up()
}

// This and the next two return only if part of the audio can't be loaded.
fn play_at_once(context: AudioContext) {
  rate = context.sample_rate.to_int_clamped()
  var (node, player) =
    await sound.keep(context, () => Granulator(rate), Granulator.fill, channels: 2) else return
  door = hall.build(context)
  node.connect(door)
  @entrance = door
  await keep_playing(edit player, rate, :at_once)
}

fn play_ahead(context: AudioContext, door: AudioNode) {
  rate = context.sample_rate.to_int_clamped()
  var (node, player, _) = await sound.keep_ahead(
    context,
    () => Granulator(rate),
    Granulator.fill,
    channels: 2,
    ahead: crowd_lead,
  ) else return
  node.connect(door)
  await keep_playing(edit player, rate, :ahead)
}

// Gives the player each phrase's tape, and then its queue for as long as that phrase lasts.
fn keep_playing(edit player: worker.Kept<Granulator>, rate: Int, part: Part) {
  loop {
    // Recording takes a while, and the old phrase's dough has already gone.
    played = history.played
    @queues[Int(part)].set_loaded(none)
    await player.run((edit it) => it.play([]))
    takes = await worker.run(() => tape.record(played, rate)) else return
    await player.run((edit it) => it.load(takes))
    @queues[Int(part)].set_loaded(played)
    @queues[Int(part)].add(history.played, voices_in(part))

    while history.played == played {
      due = @queues[Int(part)].take_due()
      await player.run((edit it) => for sounding in due { it.play(sounding) })
      await until not @queues[Int(part)].is_empty() or history.played != played
    }
  }
}
