// Plays the kitchen's touches and loops through the browser's audio.
import browser
import sound
import worker
import ../loops/sounding { touches_after }
import ../loops/timer { most_skipped_times }
import ../music/grains { Granulator }
import ../music/phrase { Phrase }
import ../music/tape
import ../music/touch { Finger, Touch, heard_voices }
import ../music/voice { Voice, voices_at }
import ./audio
import ./hall
import ./kitchen
import ./looper

// Six loops can have 96 voices, which would make the audio thread skip. So if they might have more
// than this many, theirs are made in a worker, which stays ahead of the ear.
const most_loop_voices_at_once = 32
const crowd_lead = 100ms

// The way in to the hall, once that has been built.
var entrance: AudioNode? = none

type Part = at_once | ahead

// It goes by the folds and not the voices, so that the sound isn't handed to and fro as loops move.
live is_crowded = looper.loops.size * 2.pow(kitchen.dough.folds()) > most_loop_voices_at_once

fn voices_in(part: Part) -> List<Voice> { voices_with(kitchen.loop_touches, part) }

fn voices_with(loop_touches: [Touch], part: Part) -> List<Voice> {
  match (part, @is_crowded) {
    (:at_once, false) => heard_voices(loop_touches + kitchen.touches)
    (:at_once, true) => heard_voices(kitchen.touches)
    (:ahead, false) => []
    (:ahead, true) => heard_voices(loop_touches)
  }
}

// A voice only makes sense on its own phrase's tape.
type Change { part: Part, played: Phrase, voices: List<Voice> }

// A tap can be over before a player has answered, so each change waits here for its turn.
var changes: List<Change> = []

// The phrase that each player has loaded, if it's ready to play.
var tapes = Map<Part, Phrase>()

// Where the loops were between ticks that came too far apart.
var skipped: List<List<Finger>> = []

// All that the two players are given.
live voices = voices_in(:ahead) + voices_in(:at_once)

// A proof can't follow live values, so the page's tests check these after every event.
tested claim @voices.size
  == (looper.playing.map(it => it.point) + kitchen.touches.map(it => it.point)).sum(
    point => kitchen.dough.layers_at(point).size
  )

tested claim @voices
  == looper.playing.flat_map(it => voices_at(kitchen.played, kitchen.dough, it.point))
    + heard_voices(kitchen.touches)

tested claim if not kitchen.touches.is_empty() {
  @voices[@voices.size - kitchen.beneath.size..] == kitchen.beneath
}

task play_touches {
  run while audio.is_awake

  if audio.context is some(context) { await play_at_once(context) }
  audio.give_up()
}

// It gets ready at the first loop, so that a crowd doesn't have to wait for it.
task play_crowds {
  await until @entrance is not none and not looper.loops.is_empty()
  if (audio.context, @entrance) is (some(context), some(door)) { await play_ahead(context, door) }
  audio.give_up()
}

// This and the next two return only if part of the audio can't be loaded.
fn play_at_once(context: AudioContext) {
  rate = context.sample_rate.to_int_clamped()
  var (node, player) =
    await sound.keep(context, () => Granulator(rate), Granulator.fill, channels: 2) else return
  door = hall.build(context)
  node.connect(door)
  @entrance = door
  await keep_playing(edit player, rate, :at_once)
}

fn play_ahead(context: AudioContext, door: AudioNode) {
  rate = context.sample_rate.to_int_clamped()
  var (node, player, _) = await sound.keep_ahead(
    context,
    () => Granulator(rate),
    Granulator.fill,
    channels: 2,
    ahead: crowd_lead,
  ) else return
  node.connect(door)
  await keep_playing(edit player, rate, :ahead)
}

fn keep_playing(edit player: worker.Kept<Granulator>, rate: Int, part: Part) {
  loop {
    played = kitchen.played
    if @tapes.get(part) != played {
      // Recording takes a while, and the old phrase's dough has already gone.
      _ = @tapes.swap_remove(part)
      await player.run((edit it) => it.play([]))
      takes = await worker.run(() => tape.record(played, rate)) else return
      await player.run((edit it) => it.load(takes))
      @tapes[part] = played
      note_change(part, voices_in(part))
      continue
    }

    due = @changes.filter(it => it.part == part and it.played == played).map(it => it.voices)
    @changes.retain(it => it.part != part)
    await player.run((edit it) => for sounding in due { it.play(sounding) })
    await until @changes.any(it => it.part == part) or kitchen.played != played
  }
}

fn note_change(part: Part, take voices: List<Voice>) {
  @changes.push(Change { part, played: kitchen.played, voices })
}

task note_changes {
  _ = await all(() => await watch(:at_once), () => await watch(:ahead))
}

// Until a player is ready, only presses and lifts are kept for it, or all the notes that fingers
// and loops had slid over would come at once.
fn watch(part: Part) {
  loop {
    (sounding, played, fingers) = (voices_in(part), kitchen.played, kitchen.touches.size)
    await until voices_in(part) != sounding or kitchen.played != played
    if @tapes.get(part) == kitchen.played or kitchen.touches.size != fingers {
      note_change(part, voices_in(part))
    }
  }
}

// Sounds what the loops passed over at a time when the page was too busy to look.
pub fn catch_up(take loops: List<Finger>) {
  @skipped.push(loops)
  if @skipped.size > most_skipped_times { _ = @skipped.remove(0) }
}

// The layers are found in a worker, or catching up would make the next tick late too.
task sound_what_was_skipped {
  loop {
    await until not @skipped.is_empty()
    (played, moves, places) = (kitchen.played, kitchen.dough.moves, replace(edit @skipped, []))
    found = await worker.run(() => places.map(it => touches_after(played, moves, it))) else return
    part = if @is_crowded { Part.ahead } else { Part.at_once }
    if looper.is_paused or kitchen.played != played or @tapes.get(part) != played { continue }
    for loop_touches in found { note_change(part, voices_with(loop_touches, part)) }
    note_change(part, voices_in(part))
  }
}
