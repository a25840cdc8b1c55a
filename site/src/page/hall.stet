// The small, soft hall that the dough is heard in.
import browser
import random

const echo_seconds = 2.4

// Returns the way in. The way out is the loudspeaker.
pub fn build(context: AudioContext) -> AudioNode {
  door = GainNode(context)
  echo = ConvolverNode(context, buffer: echoes(context))
  limiter = DynamicsCompressorNode(context, threshold: -10, knee: 8, ratio: 12)
  door.connect(limiter)
  door.connect(echo)
  echo.connect(limiter)
  limiter.connect(context.destination)
  door
}

// A hall's answer to a clap is close to noise that dies away.
fn echoes(context: AudioContext) -> AudioBuffer {
  size = (echo_seconds * context.sample_rate).to_int_clamped(1)
  buffer = AudioBuffer(length: size, number_of_channels: 2, sample_rate: context.sample_rate)
  for channel in 0..2 {
    var noise = random.new(channel)
    samples =
      List.filled_by(size, i => F32((noise.float() - 0.5) * (1.0 - F64(i) / F64(size)).powi(4)))
    buffer.copy_to_channel(Float32Array(samples), channel)
  }

  buffer
}
