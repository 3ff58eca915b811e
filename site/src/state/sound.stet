// Lets the rhythm be heard: Pip hisses, and Old Thunder rumbles.
import browser
import random
import ../rules/geyser { Geyser }

const noise_rate = 22_050

data Speaker { context: AudioContext, noise: AudioBuffer }
data Voice { pitch: F64, loudness: F64, seconds: F64 }

table voice(geyser: Geyser) -> Voice {
  :small => Voice { pitch: 2600.0, loudness: 0.2, seconds: 0.7 }
  :big   => Voice { pitch: 380.0, loudness: 0.9, seconds: 1.8 }
}

pub var is_on = false

// A browser allows sound only after a click, so this is made when it's first turned on.
var speaker: Speaker? = none

pub fn toggle() {
  @is_on = not @is_on
  if @speaker is none and window.supports("AudioContext") {
    @speaker = Speaker { context: AudioContext(), noise: white_noise() }
  }
}

fn white_noise() -> AudioBuffer {
  var generator = random.new(1)
  samples = List.filled_by(2 * noise_rate, _ => F32(generator.float() * 2.0 - 1.0))
  noise = AudioBuffer(length: samples.size, sample_rate: noise_rate)
  noise.copy_to_channel(samples, 0)
  noise
}

pub fn erupt(geyser: Geyser) {
  if not @is_on { return }
  Speaker { context, noise } = @speaker else return
  Voice { pitch, loudness, seconds } = voice(geyser)
  now = context.current_time

  source = AudioBufferSourceNode(context, buffer: noise)
  filter = BiquadFilterNode(context, frequency: pitch, type: :lowpass)
  volume = GainNode(context)
  volume.gain.set_value_at_time(0.001, now)
  volume.gain.exponential_ramp_to_value_at_time(loudness, now + 0.06)
  volume.gain.exponential_ramp_to_value_at_time(0.001, now + seconds)

  source.connect(filter)
  filter.connect(volume)
  volume.connect(context.destination)
  source.start(now)
  source.stop(now + seconds)
}
