import ./sketches { CueSketch, Tens, darkened, effect, in_acts, landmark, show_of, sketched }

const half_a_minute = Limits.strictest(30)

fn plan_of(show: Show, limits: Limits) -> Plan {
  [only] = by_act(show, [limits]) else panic("a sketch has one act")
  only.plan
}

// Each warning as "landmark: effect, effect".
fn summary(plan: Plan) -> List<Text> {
  plan.warnings.map(it => "{it.landmark.what}: {it.effects.map(effect => effect.what).join(", ")}")
}

test "a landmark with exactly enough notice is used, and one with a second less isn't" {
  bang = effect("bang", 130, 400)
  expect summary(plan_of(show_of([landmark("hat", 0, 100)], [bang]), half_a_minute))
    == ["hat: bang"]
  too_tight = plan_of(show_of([landmark("hat", 0, 101)], [bang]), half_a_minute)
  expect too_tight.warnings.is_empty() and too_tight.announced == [bang]
}

test "the landmark with the shortest wait at worst is chosen, however the cues were entered" {
  landmarks = [landmark("vague", 10, 160), landmark("close", 150, 190), landmark("exact", 120, 130)]
  effects = [effect("third", 400, 400), effect("second", 210, 210), effect("first", 200, 220)]
  expect summary(plan_of(show_of(landmarks, effects), half_a_minute))
    == ["exact: first, second", "close: third"]
}

test "an effect at a child's limit needs no warning, and one just above it does" {
  effects = [effect("at", 100, 100, :flash, :moderate), effect("above", 200, 200, :flash, :strong)]
  plan = plan_of(show_of([], effects), Limits { ..half_a_minute, flash: 2 })
  expect plan.announced.map(it => it.what) == ["above"]
}

test "a show with no effects is calm throughout" {
  expect plan_of(show_of([], []), half_a_minute)
    == Plan { announced: [], warnings: [], calm: [Stretch { from: 0, to: 600 }] }
}

test "a long effect isn't ended by a short one inside it, and may run past the curtain" {
  effects = [
    effect("fog", 90, 100, length: 200),
    effect("pop", 150, 150),
    effect("music", 590, 600, length: 100),
  ]

  expect plan_of(show_of([], effects), half_a_minute).calm
    == [Stretch { from: 0, to: 60 }, Stretch { from: 300, to: 560 }]
}

// This looks at each second by itself, and knows nothing of how `stretches` works.
fn calm_by_the_second(show: Show, limits: Limits) -> List<Stretch> {
  troubling = show.effects.filter(it => it.intensity.level > limits.for_kind(it.kind))
  var runs = List<Stretch>()
  for second in 0..600 {
    is_troubled = troubling.any(it => {
      it.timing.earliest - limits.notice <= second < it.timing.latest + it.length
    })

    if is_troubled { continue }
    if runs.last()?.to != second { runs.push(Stretch { from: second, to: second }) }
    runs[runs.size - 1].to += 1
  }

  runs.filter(run => run.to - run.from >= 60)
}

test "the calm stretches match a slow model" (cues: List<CueSketch>, limits: Limits) {
  expect plan_of(sketched(cues), limits).calm == calm_by_the_second(sketched(cues), limits)
}

test "warnings are in running order, with each effect once, under the best landmark" (
  cues: List<CueSketch>,
  tens: Tens,
) {
  (show, notice) = (sketched(cues), tens % 6 * 10 + 10)
  plan = plan_of(show, Limits.strictest(notice))
  told = plan.announced + plan.warnings.flat_map(it => it.effects)
  expect told == show.effects.sorted_by(it => it.timing.earliest)

  starts = plan.warnings.map(it => it.landmark.timing.earliest)
  expect starts == starts.sorted()
  expect Set.of(plan.warnings.map(it => it.landmark.id)).size == plan.warnings.size
  for warning in plan.warnings {
    for effect in warning.effects {
      usable = show.landmarks.filter(it => {
        it.timing.latest + notice <= effect.timing.earliest and not is_always_dark(it, show)
      })

      expect usable.map(it => it.timing.earliest).max() == warning.landmark.timing.earliest
    }
  }
}

// This plays the show at each recorded timing, and asks whether the lights are out.
fn is_always_dark(seen: Landmark, show: Show) -> Bool {
  show.effects.filter(it => it.kind is :darkness and it.intensity is :intense).any(dark => {
    for start in dark.timing.earliest..=dark.timing.latest by 10 {
      for at in seen.timing.earliest..=seen.timing.latest by 10 {
        if at < start or at >= start + dark.length { return false }
      }
    }

    true
  })
}

test "a plan is just what it would be without the moments that are always in the dark" (
  cues: List<CueSketch>,
  blackouts: List<CueSketch>,
  limits: Limits,
) {
  show = darkened(sketched(cues), blackouts)
  lit = show.landmarks.filter(it => not is_always_dark(it, show))
  plan = plan_of(show, limits)
  expect plan.warnings.all(it => lit.has(it.landmark))
  expect plan == plan_of(Show { ..show, landmarks: lit }, limits)
}

data ActSketch { cues: List<CueSketch>, blackouts: List<CueSketch> }

type ActSketches = List<ActSketch> where 1 <= it.size <= 5

// A plan's effects and moments by their words, since ids and acts differ from show to show.
fn in_words(plan: Plan) -> (List<Text>, List<Text>, List<Stretch>) {
  (plan.announced.map(it => it.what), summary(plan), plan.calm)
}

test "each act's plan is what it would be if that act were the whole show" (
  sketches: ActSketches,
  limits: Limits,
) {
  acts = sketches.map(it => darkened(sketched(it.cues), it.blackouts))
  expect by_act(in_acts(acts), [limits]).map(it => in_words(it.plan))
    == acts.map(it => in_words(plan_of(it, limits)))
}

// ## Several children together

fn together(show: Show, children: [Limits]) -> Plan { copy by_act(show, children)[0].plan }

const quick = Limits { ..Limits.strictest(30), smoke: 4 }
const slow = Limits { ..Limits.strictest(120), flash: 4 }

test "a warning gives the longest notice of the children that it's for, and of no other" {
  landmarks = [landmark("hat", 100, 100), landmark("cat", 250, 250)]
  effects = [
    effect("flash", 290, 290, :flash),
    effect("bang", 300, 300),
    effect("early flash", 240, 240, :flash),
  ]

  plan = together(show_of(landmarks, effects), [quick, slow])
  expect summary(plan) == ["hat: early flash, bang", "cat: flash"] and plan.announced.is_empty()
  expect plan.calm == [Stretch { from: 0, to: 180 }, Stretch { from: 301, to: 600 }]
}

test "a child keeps their warning if it has to be announced for another, who needs longer" {
  bang = effect("bang", 219, 219)
  plan = together(show_of([landmark("hat", 100, 100)], [bang]), [slow, quick])
  expect summary(plan) == ["hat: bang"] and plan.announced == [bang] and plan.effects() == [bang]
  in_time = together(show_of([landmark("hat", 99, 99)], [bang]), [slow, quick])
  expect summary(in_time) == ["hat: bang"] and in_time.announced.is_empty()
}

// This goes effect by effect for one child, and knows nothing of how several share a warning.
fn own_warnings(show: Show, limits: Limits) -> (List<Effect>, List<Warning>) {
  var announced = List<Effect>(), warnings = List<Warning>()
  lit = show.landmarks.filter(it => not is_always_dark(it, show))
  for effect in show.effects.sorted_by(it => it.timing.earliest) {
    if effect.intensity.level <= limits.for_kind(effect.kind) { continue }
    in_time = lit.filter(it => it.timing.latest + limits.notice <= effect.timing.earliest)
    if in_time.min_by(it => -it.timing.earliest) is some(landmark) {
      if warnings.last()?.landmark != landmark { warnings.push(Warning { landmark, effects: [] }) }
      warnings[warnings.size - 1].effects.push(effect)
    } else {
      announced.push(effect)
    }
  }

  (announced, warnings)
}

test "a child's own warnings match a slow model, even if moments tie, and twins get the same plan" (
  cues: List<CueSketch>,
  blackouts: List<CueSketch>,
  limits: Limits,
) {
  show = darkened(sketched(cues), blackouts)
  plan = plan_of(show, limits)
  expect (plan.announced, plan.warnings) == own_warnings(show, limits)
  expect together(show, [limits, limits]) == plan
}

type SeveralChildren = List<Limits> where 2 <= it.size <= 4

fn shared_calm(a: [Stretch], b: [Stretch]) -> List<Stretch> {
  a
    .flat_map(x => b.map(y => Stretch { from: max(x.from, y.from), to: min(x.to, y.to) }))
    .filter(it => it.to - it.from >= 60)
}

test "a plan for several children is what a parent would make from each child's own" (
  cues: List<CueSketch>,
  blackouts: List<CueSketch>,
  children: SeveralChildren,
) {
  show = darkened(sketched(cues), blackouts)
  plan = together(show, children)
  slowest_first = children.sorted_by(it => -it.notice).map(it => own_warnings(show, it))
  for effect in show.effects {
    is_announced = slowest_first.any(own => own.0.has(effect))
    expect plan.announced.count(it => it == effect) == if is_announced { 1 } else { 0 }
    own = slowest_first.flat_map(it => it.1).filter(it => it.effects.has(effect))
    shared = plan.warnings.flat_map(it => it.effects.filter(e => e == effect).map(_ => it.landmark))
    expect shared == own.first_items(1).map(it => it.landmark)
  }

  expect Set.of(plan.warnings.map(it => it.landmark.id)).size == plan.warnings.size
  expect plan.warnings.is_sorted_by(it => it.landmark.timing.earliest)
  expect plan.warnings.all(warning => warning.effects.is_sorted_by(it => it.timing.earliest))

  var calm: List<Stretch> = [Stretch { from: 0, to: 600 }]
  for child in children { calm = shared_calm(calm, calm_by_the_second(show, child)) }
  expect plan.calm == calm
}
