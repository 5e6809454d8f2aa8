// How the screens put times and lengths into words.
import ../../share/show_time { clock }

pub fn between(from: Int, to: Int) -> Text {
  if from == to { clock(from) } else { "{clock(from)}–{clock(to)}" }
}

// This is exact, since a wait that was rounded up would promise notice that isn't there.
pub fn length(seconds: Int) -> Text {
  match (seconds / 60, seconds % 60) {
    (0, rest) => "{rest} sec"
    (minutes, 0) => "{minutes} min"
    (minutes, rest) => "{minutes} min {rest} sec"
  }
}

expect between(60, 60) == "1:00" and between(60, 95) == "1:00–1:35"
expect length(45) == "45 sec" and length(120) == "2 min" and length(119) == "1 min 59 sec"
