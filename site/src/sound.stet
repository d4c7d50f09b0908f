// The machine's noises, which are made from plain tones.
import browser
import storage
import ./rules/devices { Action }
import ./rules/run { Outcome }

// A tone glides from one pitch to another, in hertz. Its times are in seconds.
pub data Tone { from: F64, to: F64, delay: F64 = 0.0, length: F64 = 0.15, is_buzzy: Bool = false }

live muted = storage.slot("muted", false)
pub live is_muted = @muted.value

var audio: AudioContext? = none

pub fn toggle() {
  @muted.set(not @is_muted)
  wake()
}

// A browser allows sound only after a click or a key press, so those call this.
pub fn wake() {
  if @is_muted or @audio is not none { return }
  if window.supports("AudioContext") { @audio = AudioContext() }
}

pub fn play(tones: [Tone]) {
  if @is_muted { return }
  context = @audio else return
  for tone in tones {
    start = context.current_time + tone.delay
    end = start + tone.length
    oscillator = OscillatorNode(context, type: if tone.is_buzzy { :sawtooth } else { :triangle })
    oscillator.frequency.set_value_at_time(tone.from, start)
    oscillator.frequency.exponential_ramp_to_value_at_time(tone.to, end)
    volume = GainNode(context)
    volume.gain.set_value_at_time(if tone.is_buzzy { 0.05 } else { 0.16 }, start)
    volume.gain.exponential_ramp_to_value_at_time(0.001, end)
    oscillator.connect(volume)
    volume.connect(context.destination)
    oscillator.start(start)
    oscillator.stop(end)
  }
}

pub const ratchet: List<Tone> = [
  Tone { from: 900.0, to: 300.0, length: 0.04, is_buzzy: true },
  Tone { from: 180.0, to: 70.0, delay: 0.05, length: 0.12 },
]

pub fn ending(outcome: Outcome) -> List<Tone> {
  if outcome == :breakfast { fanfare() } else { lament() }
}

fn fanfare() -> List<Tone> { tune([523.0, 659.0, 784.0, 1047.0], gap: 0.11, length: 0.5) }

fn lament() -> List<Tone> { tune([311.0, 294.0, 277.0, 233.0], gap: 0.22, length: 0.4) }

// The pitch rises by an octave over the forty steps, so that the machine builds to its finish.
pub fn noise_of(action: Action, step: Int) -> List<Tone> {
  pitch = 330.0 * (F64(step) / 40.0).exp2()
  match action {
    :roll => tune([pitch, pitch * 0.9, pitch * 0.8, pitch * 0.75], gap: 0.07, length: 0.06)
    :pull => [Tone { from: pitch * 0.5, to: pitch * 1.5, length: 0.3 }]
    :puff => [Tone { from: pitch * 0.6, to: pitch * 0.2, length: 0.35, is_buzzy: true }]
    :drip => List.filled_by(2, i => Tone {
      from: pitch,
      to: pitch * 4.0,
      delay: 0.16 * F64(i),
      length: 0.09,
    })
    :spark | :crack => crackle(pitch)
    :ring | :sunrise => tune([pitch * 2.0, pitch * 2.5, pitch * 3.0], gap: 0.09, length: 0.5)
  }
}

fn tune(pitches: [F64], gap: F64 = 0.1, length: F64 = 0.2) -> List<Tone> {
  List.filled_by(pitches.size, i => Tone {
    from: pitches[i],
    to: pitches[i],
    delay: gap * F64(i),
    length,
  })
}

fn crackle(pitch: F64) -> List<Tone> {
  List.filled_by(5, i => Tone {
    from: pitch * 6.0,
    to: pitch,
    delay: 0.045 * F64(i),
    length: 0.035,
    is_buzzy: true,
  })
}

test "every action makes a short noise that can be heard" {
  tones = noise_of(each(Action.all), each(1, 40))
  expect not tones.is_empty()
  expect tones.all(tone => 50.0 < min(tone.from, tone.to) and max(tone.from, tone.to) < 5000.0)
  expect tones.all(tone => tone.delay + tone.length < 1.0)
}

test "only breakfast ends on a tune that rises" {
  outcome = each(Outcome.all)
  pitches = ending(outcome).map(tone => tone.from)
  expect (pitches[0] < pitches[pitches.size - 1]) == (outcome == :breakfast)
}
