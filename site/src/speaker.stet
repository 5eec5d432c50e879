// The browser's audio. It's behind a port, so that a test can listen, and can suspend it.
import browser

// A tone slides from one pitch to another as it fades. Its times are in seconds.
pub data Tone {
  wave: OscillatorType,
  from: F64,
  to: F64,
  length: F64,
  volume: F64,
  delay: F64 = 0.0,
}

pub port Speaker {
  open()
  is_suspended() -> Bool
  resume()
  play(tone: Tone)
}

pub data WebAudio {}

pub WebAudio is Speaker {
  fn open(self) { open_audio() }
  fn is_suspended(self) -> Bool { audio_state() is some(:suspended | :interrupted) }
  fn resume(self) { resume_audio() }
  fn play(self, tone: Tone) { sound(tone) }
}

var audio: AudioContext? = none

fn open_audio() {
  if @audio is none and window.supports("AudioContext") { @audio = AudioContext() }
}

fn audio_state() -> AudioContextState? { @audio?.state }

// A browser that isn't ready to agree never answers, so no request waits for the one before it.
action resume_audio() {
  restart if running

  context = @audio else return
  await context.resume() catch _ {}
}

fn sound(tone: Tone) {
  context = @audio else return
  start = context.current_time + tone.delay
  end = start + tone.length
  source = OscillatorNode(context, type: tone.wave)
  source.frequency.set_value_at_time(tone.from, start)
  source.frequency.exponential_ramp_to_value_at_time(tone.to, end)
  volume = GainNode(context)
  volume.gain.set_value_at_time(tone.volume, start)
  volume.gain.exponential_ramp_to_value_at_time(0.001, end)
  source.connect(volume)
  volume.connect(context.destination)
  source.start(start)
  source.stop(end)
}
