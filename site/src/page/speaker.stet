// Plays the kitchen's touches and loops through the browser's audio.
import browser
import random
import sound
import worker
import ../loops/sounding { touches_after }
import ../loops/timer { most_skipped_times }
import ../music/grains { Granulator }
import ../music/phrase { Phrase }
import ../music/pitch { Pitch }
import ../music/tape
import ../music/touch { Finger, Touch, heard_voices }
import ../music/voice { Voice, voices_at }
import ./kitchen
import ./looper

const echo_seconds = 2.4

// Six loops can have 96 voices, which would make the audio thread skip. So if they might have more
// than this many, theirs are made in a worker, which stays ahead of the ear.
const most_loop_voices_at_once = 32
const crowd_lead = 100ms

// A browser allows sound only after a press, so this is made at the first one.
var audio: AudioContext? = none
pub var is_broken = false
pub live is_awake = @audio is not none

// The way in to the hall, once that has been built.
var entrance: AudioNode? = none

type Part = at_once | ahead

// It goes by the folds and not the voices, so that the sound isn't handed to and fro as loops move.
live is_crowded = looper.loops.size * 2.pow(kitchen.dough.folds()) > most_loop_voices_at_once

fn voices_in(part: Part) -> List<Voice> { voices_with(kitchen.loop_touches, part) }

fn voices_with(loop_touches: [Touch], part: Part) -> List<Voice> {
  match (part, @is_crowded) {
    (:at_once, false) => heard_voices(loop_touches + kitchen.touches)
    (:at_once, true) => heard_voices(kitchen.touches)
    (:ahead, false) => []
    (:ahead, true) => heard_voices(loop_touches)
  }
}

// A voice only makes sense on its own phrase's tape.
type Change { part: Part, played: Phrase, voices: List<Voice> }

// A tap can be over before a player has answered, so each change waits here for its turn.
var changes: List<Change> = []

// The phrase that each player has loaded, if it's ready to play.
var tapes = Map<Part, Phrase>()

// Where the loops were between ticks that came too far apart.
var skipped: List<List<Finger>> = []

// All that the two players are given.
live voices = voices_in(:ahead) + voices_in(:at_once)

// A proof can't follow live values, so the page's tests check these after every event.
tested claim @voices.size
  == (looper.playing.map(it => it.point) + kitchen.touches.map(it => it.point)).sum(
    point => kitchen.dough.layers_at(point).size
  )

tested claim @voices
  == looper.playing.flat_map(it => voices_at(kitchen.played, kitchen.dough, it.point))
    + heard_voices(kitchen.touches)

tested claim if not kitchen.touches.is_empty() {
  @voices[@voices.size - kitchen.beneath.size..] == kitchen.beneath
}

pub action wake() {
  overlap if running

  if not window.supports("AudioContext") {
    @is_broken = true
    return
  }

  context = @audio else AudioContext()
  @audio = context
  await context.resume() catch _ { @is_broken = true }
}

// A browser lets a mouse start the sound as it goes down, but a finger only as it's lifted.
pub fn wake_at_press(event: PointerEvent) {
  if not event.touch { wake() }
}

// Plays a piano key's own sound, which is the tape's bell. If the browser doesn't allow sound yet,
// the note waits until it does.
pub fn strike(note: Pitch) {
  wake()
  context = @audio else return
  now = context.current_time
  bell = PeriodicWave(context, imag: Float32Array([F32(0.0)] + tape.harmonics.map(it => F32(it))))
  tone = OscillatorNode(context, frequency: pitch.hertz(note))
  tone.set_periodic_wave(bell)

  // These have a node each. On one, the fade would replace an attack that a busy page began late.
  (attack, fade) = (GainNode(context, gain: 0), GainNode(context))
  attack.gain.set_target_at_time(0.18, now, 0.004)
  fade.gain.set_target_at_time(0, now + 0.03, 0.3)
  tone.connect(attack)
  attack.connect(fade)
  fade.connect(context.destination)
  tone.start(now)
  tone.stop(now + 2.5)
}

// Waits by the audio's own clock, with a note that makes no sound.
pub fn count_out(time: Duration) {
  context = @audio else return await sleep(time)
  if context.state != :running { return await sleep(time) }
  rest = ConstantSourceNode(context, offset: 0)
  rest.connect(context.destination)
  rest.start()
  rest.stop(context.current_time + F64(time.ms()) / 1000.0)
  _ = await rest.next_ended()
}

task play_touches {
  run while @audio is not none

  if @audio is some(context) { await play_at_once(context) }
  @is_broken = true
}

// It gets ready at the first loop, so that a crowd doesn't have to wait for it.
task play_crowds {
  await until @entrance is not none and not looper.loops.is_empty()
  if (@audio, @entrance) is (some(context), some(door)) { await play_ahead(context, door) }
  @is_broken = true
}

// This and the next two return only if part of the audio can't be loaded.
fn play_at_once(context: AudioContext) {
  rate = context.sample_rate.to_int_clamped()
  var (node, player) =
    await sound.keep(context, () => Granulator(rate), Granulator.fill, channels: 2) else return
  door = room(context)
  node.connect(door)
  @entrance = door
  await keep_playing(edit player, rate, :at_once)
}

fn play_ahead(context: AudioContext, door: AudioNode) {
  rate = context.sample_rate.to_int_clamped()
  var (node, player, _) = await sound.keep_ahead(
    context,
    () => Granulator(rate),
    Granulator.fill,
    channels: 2,
    ahead: crowd_lead,
  ) else return
  node.connect(door)
  await keep_playing(edit player, rate, :ahead)
}

fn keep_playing(edit player: worker.Kept<Granulator>, rate: Int, part: Part) {
  loop {
    played = kitchen.played
    if @tapes.get(part) != played {
      // Recording takes a while, and the old phrase's dough has already gone.
      _ = @tapes.swap_remove(part)
      await player.run((edit it) => it.play([]))
      takes = await worker.run(() => tape.record(played, rate)) else return
      await player.run((edit it) => it.load(takes))
      @tapes[part] = played
      note_change(part, voices_in(part))
      continue
    }

    due = @changes.filter(it => it.part == part and it.played == played).map(it => it.voices)
    @changes.retain(it => it.part != part)
    await player.run((edit it) => for sounding in due { it.play(sounding) })
    await until @changes.any(it => it.part == part) or kitchen.played != played
  }
}

fn note_change(part: Part, take voices: List<Voice>) {
  @changes.push(Change { part, played: kitchen.played, voices })
}

task note_changes {
  _ = await all(() => await watch(:at_once), () => await watch(:ahead))
}

// Until a player is ready, only presses and lifts are kept for it, or all the notes that fingers
// and loops had slid over would come at once.
fn watch(part: Part) {
  loop {
    (sounding, played, fingers) = (voices_in(part), kitchen.played, kitchen.touches.size)
    await until voices_in(part) != sounding or kitchen.played != played
    if @tapes.get(part) == kitchen.played or kitchen.touches.size != fingers {
      note_change(part, voices_in(part))
    }
  }
}

// Sounds what the loops passed over at a time when the page was too busy to look.
pub fn catch_up(take loops: List<Finger>) {
  @skipped.push(loops)
  if @skipped.size > most_skipped_times { _ = @skipped.remove(0) }
}

// The layers are found in a worker, or catching up would make the next tick late too.
task sound_what_was_skipped {
  loop {
    await until not @skipped.is_empty()
    (played, moves, places) = (kitchen.played, kitchen.dough.moves, replace(edit @skipped, []))
    found = await worker.run(() => places.map(it => touches_after(played, moves, it))) else return
    part = if @is_crowded { Part.ahead } else { Part.at_once }
    if looper.is_paused or kitchen.played != played or @tapes.get(part) != played { continue }
    for loop_touches in found { note_change(part, voices_with(loop_touches, part)) }
    note_change(part, voices_in(part))
  }
}

// Gives the way in to a small, soft hall, whose way out is the loudspeaker.
fn room(context: AudioContext) -> AudioNode {
  door = GainNode(context)
  echo = ConvolverNode(context, buffer: echoes(context))
  limiter = DynamicsCompressorNode(context, threshold: -10, knee: 8, ratio: 12)
  door.connect(limiter)
  door.connect(echo)
  echo.connect(limiter)
  limiter.connect(context.destination)
  door
}

// A hall's answer to a clap is close to noise that dies away.
fn echoes(context: AudioContext) -> AudioBuffer {
  size = (echo_seconds * context.sample_rate).to_int_clamped(1)
  buffer = AudioBuffer(length: size, number_of_channels: 2, sample_rate: context.sample_rate)
  for channel in 0..2 {
    var noise = random.new(channel)
    samples =
      List.filled_by(size, i => F32((noise.float() - 0.5) * (1.0 - F64(i) / F64(size)).powi(4)))
    buffer.copy_to_channel(Float32Array(samples), channel)
  }

  buffer
}
