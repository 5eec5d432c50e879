// The game's sounds, which are all made from plain tones.
import storage
import ./cues { Cue }
import ./rules/burrow { point }
import ./speaker { Speaker, Tone }

live muted = storage.slot("muted", false)
pub live is_muted = @muted.value

pub fn toggle() { @muted.set(not @is_muted) }

// A browser allows sound only after a press, so this is called when a chase begins.
pub fn wake() { Speaker.open() }

// It may leave the sound suspended even so, as when it doesn't count a hold until that's let go.
task resume_at_each_press {
  loop {
    await Window.wait_for(["pointerdown", "pointerup", "touchend", "click", "keydown", "keyup"])
    if Speaker.is_suspended() { Speaker.resume() }
  }
}

// The reel's pitch rises with the tension, so that a player can hear it without looking away.
pub fn play(cue: Cue, tension: Int) {
  // A suspended browser would keep the tones, and play them all as it resumed, even after a mute.
  if @is_muted or Speaker.is_suspended() { return }
  for tone in tones_of(cue, F64(tension / point)) { Speaker.play(tone) }
}

fn tones_of(cue: Cue, tension: F64) -> List<Tone> {
  match cue {
    :ratchet => [
      Tone { wave: :square, from: 300.0 + 12.0 * tension, to: 200.0, length: 0.025, volume: 0.025 },
    ]
    :creak => [Tone { wave: :sawtooth, from: 150.0, to: 230.0, length: 0.1, volume: 0.06 }]
    :whistle => [Tone { wave: :sine, from: 2500.0, to: 1900.0, length: 0.2, volume: 0.05 }]
    :turn => [Tone { wave: :triangle, from: 330.0, to: 520.0, length: 0.15, volume: 0.1 }]
    :snap => [Tone { wave: :sawtooth, from: 1500.0, to: 50.0, length: 0.35, volume: 0.16 }]
    :fanfare => tune([392.0, 523.3, 659.3, 784.0, 659.3, 1046.5], 0.13)
    :lament => tune([311.1, 293.7, 277.2, 196.0], 0.26)
  }
}

fn tune(pitches: [F64], beat: F64) -> List<Tone> {
  List.filled_by(pitches.size, i => {
    Tone {
      wave: :triangle,
      from: pitches[i],
      to: pitches[i],
      length: 0.5,
      volume: 0.14,
      delay: beat * F64(i),
    }
  })
}
