// A piano key's own sound. It's the bell that the tape records, and doesn't go through the hall.
import browser
import ../music/pitch { Pitch }
import ../music/tape
import ./audio

// If the browser doesn't allow sound yet, the note waits until it does.
pub fn strike(note: Pitch) {
  audio.wake()
  context = audio.context else return
  now = context.current_time
  wave = PeriodicWave(context, imag: Float32Array([F32(0.0)] + tape.harmonics.map(it => F32(it))))
  tone = OscillatorNode(context, frequency: pitch.hertz(note))
  tone.set_periodic_wave(wave)

  // These have a node each. On one, the fade would replace an attack that a busy page began late.
  (attack, fade) = (GainNode(context, gain: 0), GainNode(context))
  attack.gain.set_target_at_time(0.18, now, 0.004)
  fade.gain.set_target_at_time(0, now + 0.03, 0.3)
  tone.connect(attack)
  attack.connect(fade)
  fade.connect(context.destination)
  tone.start(now)
  tone.stop(now + 2.5)
}
