// How the page puts the rules' numbers into words.
import ./rules/burrow { ticks_per_second }

// This rounds up, so that a time that misses a goal never reads as if it had met it.
pub fn seconds(ticks: Int) -> Text {
  tenths = (ticks * 10).ceil_div(ticks_per_second)
  "{tenths / 10}.{tenths % 10} s"
}

expect [0, 1, 2000, 2001, 12_340].map(seconds) == ["0.0 s", "0.1 s", "20.0 s", "20.1 s", "123.4 s"]
