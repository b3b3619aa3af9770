// Two pulses that cancel ring a chime. The nearer to the head they meet, the higher it is.
import browser
import ./animal/ring { Spot }
import ./aquarium

pub var is_on = false

// A browser allows sound only after a click or a key press, so this is made when it's first wanted.
var audio: AudioContext? = none

pub fn toggle() {
  if @audio is none and window.supports("AudioContext") { @audio = AudioContext() }
  @is_on = not @is_on
}

task listen {
  run while @is_on

  context = @audio else return
  loop {
    heard_until = aquarium.tank.ticks
    _ = await Window.next_frame()
    for flash in aquarium.tank.wake.flashes {
      is_new = flash.age < aquarium.tank.ticks - heard_until
      if is_new and flash.cause == :collision { chime(context, pitch(flash.spot)) }
    }
  }
}

// The scale is pentatonic, so any notes that ring together agree.
const semitones = [24, 21, 19, 16, 14, 12, 9, 7, 4, 2, 0]

fn pitch(spot: Spot) -> F64 {
  step = ring.distance(spot, ring.head) * (semitones.size - 1) / (ring.size / 2)
  220.0 * (F64(semitones[step]) / 12.0).exp2()
}

expect pitch(60) == 220.0 and pitch(30) == 440.0 and pitch(90) == 440.0 and pitch(0) == 880.0

fn chime(context: AudioContext, frequency: F64) {
  now = context.current_time
  tone = OscillatorNode(context, frequency: frequency, type: :sine)
  volume = GainNode(context)
  volume.gain.set_value_at_time(0, now)
  volume.gain.linear_ramp_to_value_at_time(0.07, now + 0.02)
  volume.gain.exponential_ramp_to_value_at_time(0.0005, now + 2.0)
  tone.connect(volume)
  volume.connect(context.destination)
  tone.start(now)
  tone.stop(now + 2.0)
}
