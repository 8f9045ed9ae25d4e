// Makes the sound, with Web Audio.
import browser
import random
import ./speaker { Speaker, Strike, now }
import ./voices { samples_of }

const volume = 0.26
const echo_level = 0.3

// These are in seconds.
const echo_length = 1.8
const most_drift = 0.03
const time_to_wake = 0.5

data Mixer { context: AudioContext, input: GainNode }

var mixer: Mixer? = none
var woken_at = 0.0

// How far the audio's clock is ahead of the page's.
var clock_gap = 0.0

pub data Synth {}

pub Synth is Speaker {
  fn wake(self) { wake_mixer() }
  fn play(self, strike: Strike) { synthesize(strike) }
}

fn wake_mixer() {
  if @mixer is none and window.supports("AudioContext") { @mixer = new_mixer() }
  @woken_at = now()
  resume()
}

fn synthesize(strike: Strike) {
  Mixer { context, input } = @mixer else return

  // Notes would pile up while the device holds the sound back, and then all play at once.
  if context.state != :running and now() > @woken_at + time_to_wake { return }

  // With an oscillator for each of its waves, a crowd of notes would be too much for the browser.
  rate = context.sample_rate
  samples = samples_of(strike, rate)
  buffer = AudioBuffer(length: samples.size, sample_rate: rate)
  buffer.copy_to_channel(samples, 0)
  source = AudioBufferSourceNode(context, buffer: buffer)
  panner = StereoPannerNode(context, pan: strike.pan)
  source.connect(panner)
  panner.connect(input)

  // Starting between two samples would dull the tone.
  source.start((audio_time(context, strike.time) * rate).round() / rate)
}

action resume() {
  restart if running

  context = @mixer?.context else return

  // If the device refuses, the loop plays silently, and the next press of Play asks again.
  await context.resume() catch _ { return }
}

// The audio's clock moves in jumps. Following each of them would make the rhythm uneven.
fn audio_time(context: AudioContext, page_time: F64) -> F64 {
  gap = context.current_time - now()
  if (gap - @clock_gap).abs() > most_drift { @clock_gap = gap }
  max(page_time + @clock_gap, context.current_time)
}

fn new_mixer() -> Mixer {
  context = AudioContext()
  input = GainNode(context, gain: volume)
  echo = ConvolverNode(context, buffer: hillside_echo(context))
  echo_volume = GainNode(context, gain: echo_level)

  // This keeps a crowd of olives from clipping.
  limiter = DynamicsCompressorNode(context, threshold: -12, ratio: 12, knee: 8)
  input.connect(limiter)
  input.connect(echo)
  echo.connect(echo_volume)
  echo_volume.connect(limiter)
  limiter.connect(context.destination)
  Mixer { context, input }
}

// Noise that dies away, and differs between the ears.
fn hillside_echo(context: AudioContext) -> AudioBuffer {
  length = (context.sample_rate * echo_length).to_int_clamped(1, 1_000_000)
  buffer = AudioBuffer(length: length, number_of_channels: 2, sample_rate: context.sample_rate)
  var rng = random.new(1)
  for channel in 0..2 {
    samples =
      List.filled_by(length, i => F32((rng.float() - 0.5) * (1.0 - F64(i) / F64(length)).powi(4)))
    buffer.copy_to_channel(samples, channel)
  }

  buffer
}
