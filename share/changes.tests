import ./show { Effect, Landmark, LaterAct }
import ./sketches { CueSketch, darkened, effect, landmark, show_of, sketched }
import ./staleness { is_out_of_date }

// Checks what an edit to a small published show is called, and whether it marks the guide.
fn check(how: How, is_marked: Bool, make_edit: fn(edit Show)) {
  published = show_of([landmark("hat", 10, 20)], [effect("bang", 100, 110, :bang, :strong, 5)])
  var current = copy published
  make_edit(edit current)
  expect between(published, current).map(it => it.how) == [how]
  expect is_out_of_date(published, current) == is_marked and how.is_risky == is_marked
}

test "a change that could make a warning wrong puts the guide out of date" {
  check(:effect_added, true, show => show.effects.push(effect("tap", 100, 110, :bang, :mild)))
  check(:effect_stronger, true, show => show.effects[0].intensity = :intense)
  check(:effect_longer, true, show => show.effects[0].length = 6)
  check(:effect_other_kind, true, show => show.effects[0].kind = :noise)
  check(:effect_reworded, true, show => show.effects[0].what = "gunshot")
  check(:effect_moved, true, show => show.effects[0].timing.earliest = 99)
  check(:effect_moved, true, show => show.effects[0].timing.latest = 111)
  check(:landmark_removed, true, show => show.landmarks.clear())
  check(:landmark_reworded, true, show => show.landmarks[0].what = "cap")
  check(:landmark_moved, true, show => show.landmarks[0].timing.earliest = 9)
  check(:landmark_moved, true, show => show.landmarks[0].timing.latest = 21)
  check(:effect_other_act, true, show => show.effects[0].act = 2)
  check(:landmark_other_act, true, show => show.landmarks[0].act = 2)
  check(:acts_changed, true, show => show.details.later_acts = [
    LaterAct { interval: 1, minutes: 1 },
  ])
}

test "a change that leaves every warning true doesn't" {
  check(:effect_removed, false, show => show.effects.clear())
  check(:effect_gentler, false, show => show.effects[0].intensity = :mild)
  check(:effect_shorter, false, show => show.effects[0].length = 4)
  check(:times_narrowed, false, show => show.effects[0].timing.latest = 105)
  check(:times_narrowed, false, show => show.landmarks[0].timing.earliest = 15)
  check(:landmark_added, false, show => show.landmarks.push(landmark("bow", 500, 510)))
  check(:details_changed, false, show => show.details.minutes = 11)
}

test "the list explains every mark, and misses no change" (
  cues: List<CueSketch>,
  replacement: CueSketch,
  place: u8,
) {
  var edited = copy cues
  at = place % (cues.size + 1)
  if at < cues.size { edited[at] = replacement } else { edited.push(replacement) }
  (published, current) = (sketched(cues), sketched(edited))
  found = between(published, current)
  expect found.any(it => it.how.is_risky) == is_out_of_date(published, current)
  expect found.is_empty() == (published == current)
}

test "hiding a published moment marks the guide, unless it was hidden already" {
  dark = effect("dark", 100, 110, :darkness, :intense, 60)
  at_the_edge = show_of([landmark("cat", 105, 120)], [dark])
  inside = show_of([landmark("cat", 110, 120)], [dark])
  expect between(at_the_edge, inside).map(it => it.how) == [:landmark_hidden, :times_narrowed]
  expect is_out_of_date(at_the_edge, inside)

  deeper = show_of([landmark("cat", 115, 120)], [dark])
  for harmless in [deeper, Show { ..inside, effects: [] }] {
    expect not is_out_of_date(inside, harmless) and between(inside, harmless).size == 1
  }

  // No warning can rest on a moment that hasn't been published.
  expect not is_out_of_date(show_of([], [dark]), inside)
}

test "the list explains every mark that comes of narrowing times" (
  cues: List<CueSketch>,
  blackouts: List<CueSketch>,
) {
  published = darkened(sketched(cues), blackouts)
  var current = copy published
  for edit it in current.effects { it.timing.latest = it.timing.earliest }
  for edit it in current.landmarks { it.timing.earliest = it.timing.latest }
  risky = between(published, current).filter(it => it.how.is_risky)
  expect risky.all(it => it.how is :landmark_hidden)
  expect risky.is_empty() != is_out_of_date(published, current)
}

test "an effect that's rated lower is listed as that, even if its times changed too" {
  published = show_of([], [effect("thunder", 100, 110, :bang, :intense)])
  current = show_of([], [effect("thunder", 100, 111, :bang, :mild)])
  expect between(published, current).map(it => it.how) == [:effect_moved, :effect_gentler]
}

test "one change to an effect never hides another" (was: Effect, other: Effect) {
  now = Effect { ..other, id: was.id }
  one_at_a_time = [
    Effect { ..was, what: now.what },
    Effect { ..was, timing: now.timing },
    Effect { ..was, length: now.length },
    Effect { ..was, kind: now.kind },
    Effect { ..was, act: now.act },
    Effect { ..was, intensity: now.intensity },
  ]

  expect in_order(of_effect(was, now)) == in_order(one_at_a_time.flat_map(it => of_effect(was, it)))
}

fn of_effect(was: Effect, now: Effect) -> List<Change> {
  between(show_of([], [was]), show_of([], [now]))
}

fn in_order(found: [Change]) -> List<(How, Text?, Text?)> {
  found.sorted_by(it => Int(it.how)).map(it => (it.how, it.was, it.now))
}

// Each change as "what: was > now".
fn values(published: Show, current: Show) -> List<Text> {
  between(published, current).map(it => "{it.what}: {it.was else "-"} > {it.now else "-"}")
}

test "each change has its old and new values" {
  published = show_of(
    [landmark("hat", 10, 20), landmark("bow", 30, 30)],
    [effect("bang", 100, 110, :bang, :strong, 2), effect("fog", 200, 210, :smoke, :mild, 90)],
  )

  current = Show {
    details: Details { title: "A play", synopsis: "Hats.", minutes: 12 },
    landmarks: [Landmark { ..landmark("hat", 10, 25), what: "cap" }, landmark("owl", 40, 50)],
    effects: [
      Effect { ..effect("bang", 105, 110, :noise, :intense, 10), what: "roar" },
      effect("zap", 300, 300, :flash, :moderate, 3),
    ],
  }

  expect values(published, current) == [
    "zap: - > 5:00 · Flashing light · Moderate · 3 sec",
    "roar: Strong > Intense",
    "roar: 2 sec > 10 sec",
    "roar: Sudden bang > Loud noise",
    "roar: “bang” > “roar”",
    "bow: 0:30 > -",
    "cap: 0:10–0:20 > 0:10–0:25",
    "cap: “hat” > “cap”",
    "fog: 3:20–3:30 · Smoke or fog · Mild · 1 min 30 sec > -",
    "owl: - > 0:40–0:50",
    "roar: 1:40–1:50 > 1:45–1:50",
    "Title: “A sketch” > “A play”",
    "What it's about: “” > “Hats.”",
    "Running time: 10 min > 12 min",
  ]
}

test "whatever the details, only a different number of acts marks the guide, and no change is missed" (
  was: Details,
  other: Details,
) {
  for now in [other, Details { ..was, later_acts: other.later_acts }] {
    (published, current) = (Show { details: was }, Show { details: now })
    is_marked = now.later_acts.size != was.later_acts.size
    expect is_out_of_date(published, current) == is_marked
    expect between(published, current).any(it => it.how.is_risky) == is_marked
    expect between(published, current).is_empty() == (now == was)
  }
}
