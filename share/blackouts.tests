import ./sketches { CueSketch, darkened, effect, in_acts, landmark, show_of, sketched }

// Whether the lights are out for the landmark, at each pair of recorded times.
fn darkness_at_each_timing(seen: Landmark, dark: Effect) -> List<Bool> {
  is_pitch_dark = dark.kind is :darkness and dark.intensity is :intense
  var found = List<Bool>()
  for start in dark.timing.earliest..=dark.timing.latest by 10 {
    for at in seen.timing.earliest..=seen.timing.latest by 10 {
      found.push(is_pitch_dark and start <= at < start + dark.length)
    }
  }

  found
}

test "a moment is listed if it's ever in the dark, and as hidden if it always is" (
  cues: List<CueSketch>,
  blackouts: List<CueSketch>,
) {
  show = darkened(sketched(cues), blackouts)
  listed = in_the_dark(show)
  for seen in show.landmarks {
    timings = show.effects.map(it => darkness_at_each_timing(seen, it))
    found = listed.filter(it => it.landmark == seen)
    expect found.size == if timings.any(it => it.has(true)) { 1 } else { 0 }
    for it in found {
      expect it.is_hidden == timings.any(darkness => not darkness.has(false))
      named = darkness_at_each_timing(seen, it.blackout)
      expect named.has(true) and named.has(false) != it.is_hidden
    }
  }
}

test "two blackouts that only cover a moment between them don't hide it" {
  first = effect("first", 100, 100, :darkness, :intense, 60)
  second = effect("second", 160, 160, :darkness, :intense, 60)
  (cat, owl) = (landmark("cat", 150, 170), landmark("owl", 99, 100))
  expect in_the_dark(show_of([cat, owl], [second, first])) == [
    InTheDark { landmark: owl, blackout: first, is_hidden: false },
    InTheDark { landmark: cat, blackout: first, is_hidden: false },
  ]
}

test "a blackout neither hides nor may hide a moment in another act" (
  cues: List<CueSketch>,
  blackouts: List<CueSketch>,
) {
  (moments, dark) = (show_of(sketched(cues).landmarks, []), darkened(show_of([], []), blackouts))
  for show in [in_acts([copy moments, copy dark]), in_acts([dark, moments])] {
    expect in_the_dark(show).is_empty()
    expect show.landmarks.all(it => not is_hidden(it, show.effects))
  }
}
