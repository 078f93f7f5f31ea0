// The beat of the arms, a chime for each ring, and the end of the flight. It's all synthesized.
import browser
import random
import storage
import ./game

const noise_samples = 8000

// Each ring that a flight passes chimes a step higher than the one before.
const scale = [523.25, 587.33, 659.25, 783.99, 880.0]

live muting = storage.slot("is_muted", false)
pub live is_muted = @muting.value

pub fn toggle() { @muting.set(not @is_muted) }

data Speaker { context: AudioContext, noise: AudioBuffer }

// A browser allows sound only after a click or a key press, so this is made for the first throw.
var speaker: Speaker? = none

fn open_speaker() -> Speaker? {
  if @is_muted or not window.supports("AudioContext") { return none }
  if @speaker is none {
    context = AudioContext()
    noise = AudioBuffer(length: noise_samples, sample_rate: 22_050)
    var rng = random.new(1), samples = List<F32>()
    for _ in 0..noise_samples { samples.push(F32(rng.float() * 2.0 - 1.0)) }
    noise.copy_to_channel(samples, 0)
    @speaker = Speaker { context, noise }
  }

  @speaker
}

// A volume that swells to `peak` and dies away by `end`, in the context's time.
fn Speaker.envelope(self, start: F64, crest: F64, end: F64, peak: F64) -> GainNode {
  volume = GainNode(@context, gain: 0)
  volume.gain.set_value_at_time(0.0, start)
  volume.gain.linear_ramp_to_value_at_time(peak, crest)
  volume.gain.exponential_ramp_to_value_at_time(0.0005, end)
  volume.connect(@context.destination)
  volume
}

fn puff(frequency: F64, loudness: F64, swell: F64) {
  out = open_speaker() else return
  now = out.context.current_time
  source = AudioBufferSourceNode(out.context, buffer: out.noise)
  filter = BiquadFilterNode(out.context, type: :bandpass, frequency: frequency, q: 1.5)
  source.connect(filter)
  filter.connect(out.envelope(now, now + swell, now + 0.2, loudness))
  source.start(now)
}

fn chime(frequency: F64, delay: F64) {
  out = open_speaker() else return
  start = out.context.current_time + delay
  tone = OscillatorNode(out.context, frequency: frequency, type: :triangle)
  tone.connect(out.envelope(start, start + 0.01, start + 0.9, 0.14))
  tone.start(start)
  tone.stop(start + 0.9)
}

// The beat is lower and softer as the boomerang slows, and fainter when it's far away. It keeps
// time by frames, so that it stops with the flight when the tab is hidden.
task beat {
  run while game.is_flying

  loop {
    _ = await Window.next_frame()
    pose = game.shown?.flight.pose_at(game.playhead) else return
    speed = pose.velocity.length()
    puff(260.0 + speed * 28.0, (0.25 + speed * 0.02) / (1.0 + pose.position.length() * 0.12), 0.05)
    await sleep(Duration.from_ms((8000.0 / pose.spin).to_int_clamped(80, 300)))
  }
}

live rings_passed = game.passed.size

task chime_for_rings {
  run while game.is_flying
  restart on @rings_passed

  if @rings_passed > 0 { chime(scale[@rings_passed - 1], 0.0) }
}

task mark_landing {
  restart on game.landings

  thrown = game.notes?.throw else return
  if not thrown.flight.is_caught() { return puff(130.0, 0.9, 0.005) }
  puff(1400.0, 0.6, 0.003)
  for i, frequency in [523.25, 659.25, 783.99, 1046.5] { chime(frequency, 0.1 + 0.09 * F64(i)) }
}
