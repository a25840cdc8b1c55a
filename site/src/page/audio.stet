// The browser's audio, which the bell, the speaker and the loops' clock all use.
import browser

// A browser allows sound only after a press, so this is made at the first one.
pub var context: AudioContext? = none
pub live is_awake = @context is not none
pub var is_broken = false

pub action wake() {
  overlap if running

  if not window.supports("AudioContext") {
    give_up()
    return
  }

  woken = @context else AudioContext()
  @context = woken
  await woken.resume() catch _ { give_up() }
}

// A browser lets a mouse start the sound as it goes down, but a finger only as it's lifted.
pub fn wake_at_press(event: PointerEvent) {
  if not event.touch { wake() }
}

// The page then says that there's no sound.
pub fn give_up() { @is_broken = true }

// Waits by the audio's own clock, with a note that makes no sound.
pub fn count_out(time: Duration) {
  clock = @context else return await sleep(time)
  if clock.state != :running { return await sleep(time) }
  rest = ConstantSourceNode(clock, offset: 0)
  rest.connect(clock.destination)
  rest.start()
  rest.stop(clock.current_time + F64(time.ms()) / 1000.0)
  _ = await rest.next_ended()
}
