import test_tabs { css, wait }
import ./hiking { kept_text, open_hike }
import ./playing { hold_space, open_game, text }
import ./rules/samples { hike_after }

// A browser that opens the sound suspended, and refuses so many requests before it resumes.
shared type FakeSpeaker { refusals: Int, is_open: Bool = false, requests: Int = 0, tones: Int = 0 }

FakeSpeaker is Speaker {
  fn open(edit self) { @is_open = true }
  fn is_suspended(self) -> Bool { @is_open and @requests <= @refusals }
  fn resume(edit self) { @requests += 1 }
  fn play(edit self, _tone: Tone) { @tones += 1 }
}

test "a chase is heard, and mute silences it"
    with test_tabs, Speaker = FakeSpeaker { refusals: -1 } {
  tab = open_game()
  mutes = each(false, true)
  if mutes { tab.press("m") }
  hold_space(tab, 3s)
  expect (Speaker.tones == 0) == mutes and Speaker.requests == 0
}

test "sound that's left suspended at the first hold is asked to resume when the player lets go"
    with test_tabs, Speaker = FakeSpeaker { refusals: 99 } {
  tab = open_game()
  tab.finger_down(css("canvas"), 300.0, 500.0)
  wait(500ms)
  before = Speaker.requests
  tab.finger_up()
  expect Speaker.requests > before
}

test "a start opens the sound, even if it only catches an old tab up"
    with test_tabs, Speaker = FakeSpeaker { refusals: -1 } {
  tab = open_hike(12)
  tab.store(:unsent, "kept_hike", kept_text(hike_after(1)), is_heard: false)
  expect not Speaker.is_open
  tab.click("Start")
  expect text(tab, "h2") == "Hike 12, burrow 2 of 5" and Speaker.is_open
}

// Checks that one step asks for the sound to resume.
fn asks(step: fn()) {
  before = Speaker.resume.calls.size
  step()
  expect Speaker.resume.calls.size > before
}

test "every press and release asks again, whatever it's on"
    with test_tabs, Speaker = FakeSpeaker { refusals: 99 } {
  set_time_limit(120s)
  tab = open_game()
  tab.click("Start")
  for key in ["space", "p", "m", "x"] {
    asks(() => tab.key_down(key))
    asks(() => tab.key_up(key))
  }

  for target in ["Resume", css("canvas"), "Hold to reel", "Start again", "How to play", "Got it"] {
    tab.hover(target)
    asks(() => tab.pointer_down())
    asks(() => tab.pointer_up())
  }
}

test "nothing is played until the sound has resumed, and then the asking stops"
    with test_tabs, Speaker = FakeSpeaker { refusals: 3 } {
  tab = open_game()
  hold_space(tab, 1s)
  expect Speaker.tones == 0
  for _ in 0..3 { tab.press("x") }
  hold_space(tab, 1s)
  expect Speaker.tones > 0 and Speaker.requests == 4
}
