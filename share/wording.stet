// How the screens put times, lengths and limits into words.
import ./limits { Limit }
import ./plan
import ./ratings { Intensity, Kind, example }
import ./show { Act, Details, Effect, Landmark }
import ./show_time { clock }

pub const notice_choices: List<Int> = [10, 20, 30, 45, 60, 90, 120, 180, 300]

pub fn between(from: Int, to: Int) -> Text {
  if from == to { clock(from) } else { "{clock(from)}–{clock(to)}" }
}

// The same, on one act's clock.
pub fn between_in(act: Act, from: Int, to: Int) -> Text { between(from, to) + in_act(act) }

// This goes after a time or a place. It's empty in a show of one act.
pub fn in_act(act: Act) -> Text {
  if act.is_the_only_one() { "" } else { " in Act {act.number}" }
}

// This is exact, since a wait that was rounded up would promise notice that isn't there.
pub fn length(seconds: Int, space: Str = " ") -> Text {
  match (seconds / 60, seconds % 60) {
    (0, rest) => "{rest}{space}sec"
    (minutes, 0) => "{minutes}{space}min"
    (minutes, rest) => "{minutes}{space}min {rest}{space}sec"
  }
}

// A line can't break between a number and its unit.
pub fn wait(landmark: Landmark, effect: Effect) -> Text {
  shortest = length(plan.shortest_wait(landmark, effect), space: "\u{a0}")
  longest = length(plan.longest_wait(landmark, effect), space: "\u{a0}")
  if shortest == longest { shortest } else { "{shortest} to {longest}" }
}

pub fn running_time(details: Details) -> Text {
  minutes = details.total_minutes().with_noun("minute", "minutes")
  match details.act_count() {
    1 => minutes
    2 => "{minutes} in 2 acts, plus an interval"
    acts => "{minutes} in {acts} acts, plus {acts - 1} intervals"
  }
}

pub fn names(each: [Text]) -> Text {
  if each is [.., _, last] {
    "{each[..each.size - 1].join(", ")} and {last}"
  } else {
    each.join("")
  }
}

pub table limit(level: Limit) -> Str {
  0    => "Always warn"
  1    => "Warn above mild"
  2    => "Warn above moderate"
  3    => "Warn above strong"
  else => "Never warn"
}

// Says what a limit means, by the examples on either side of it.
pub fn limit_example(kind: Kind, level: Limit) -> Text {
  if level == 0 {
    return "We'll warn of every one, even {example(kind, :mild)}."
  }

  fine = example(kind, Intensity.all[level - 1])
  above = Intensity.all.get(level) else return "Fine even with {fine}. We won't warn of these."
  "Fine with {fine}. We'll warn of {example(kind, above)}, or more."
}

expect between(60, 60) == "1:00" and between(60, 95) == "1:00–1:35"
expect length(45) == "45 sec" and length(120) == "2 min" and length(119) == "1 min 59 sec"
expect limit_example(:bang, 0) == "We'll warn of every one, even a knock on a door."
expect limit_example(:flash, 4) == "Fine even with a strobe light. We won't warn of these."
expect names(["Al"]) == "Al" and names(["Al", "Bo", "Cy"]) == "Al, Bo and Cy"
expect limit(0) == "Always warn"
