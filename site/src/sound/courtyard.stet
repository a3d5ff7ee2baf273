// The echo that every sound passes through on its way out.
import browser
import random

const echo_seconds = 2.4

pub data Courtyard { context: AudioContext, entrance: GainNode }

pub fn Courtyard.new(context: AudioContext) -> Courtyard {
  // The limiter keeps a flurry of notes from clipping.
  limiter = DynamicsCompressorNode(context, threshold: -8, knee: 6, ratio: 16)
  limiter.connect(GainNode(context, gain: 0.8)).connect(context.destination)
  entrance = GainNode(context)
  entrance.connect(GainNode(context, gain: 0.8)).connect(limiter)
  entrance.connect(ConvolverNode(context, buffer: echo(context))).connect(limiter)
  Courtyard { context, entrance }
}

// Noise that dies away sounds much like a clap between stone walls.
fn echo(context: AudioContext) -> AudioBuffer {
  length =
    (context.sample_rate * echo_seconds).round().to_int() else panic("a sample rate is finite")
  buffer = context.create_buffer(2, length, context.sample_rate)
  var noise = random.new(24)
  for channel in 0..2 {
    samples =
      List.filled_by(length, i => F32((noise.float() - 0.5) * (-7.0 * F64(i) / F64(length)).exp()))
    buffer.copy_to_channel(samples, channel)
  }

  buffer
}
