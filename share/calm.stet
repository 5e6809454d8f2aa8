// Finds the stretches of an act in which no child has anything to be ready for.
import ./limits { Limits, longest_notice }
import ./show { Effect }
import ./show_time { Seconds }

// A shorter gap is no rest.
const shortest = 60

pub data Stretch { from: Int, to: Int }

pub fn Stretch.length(self) -> Int { @to - @from }

// Whether the effect is sure to be over by `from`, or can't start until the notice has run from
// `to`.
pub spec fn stays_clear(effect: Effect, from: Int, to: Int, notice: Int) -> Bool {
  effect.timing.latest + effect.length <= from or to + notice <= effect.timing.earliest
}

// Each effect has the longest notice that any child needs of it.
pub fn stretches(effects: [Effect], children: [Limits], end: Seconds) -> List<Stretch> {
  claim every calm in result { 0 <= calm.from and calm.from + 60 <= calm.to <= end }
  claim every i in 1..result.size { result[i - 1].to < result[i].from }
  claim every calm in result {
    every effect in effects {
      stays_clear(effect, calm.from, calm.to, longest_notice(children, effect))
    }
  }

  // No calm minute is left out.
  claim every from in 0..=end - 60 {
    if (every effect in effects {
      stays_clear(effect, from, from + 60, longest_notice(children, effect))
    }) {
      any calm in result { calm.from <= from and from + 60 <= calm.to }
    }
  }

  var found = List<Stretch>(), from = 0
  in_order = effects.sorted_by(it => it.timing.earliest - longest_notice(children, it))
  for at, effect in in_order {
    invariant every i in 0..at { in_order[i].over_by() <= from }

    // The effects that are still to come have their notice no earlier, so they keep clear of these
    // too.
    invariant every calm in found {
      every other in in_order {
        stays_clear(other, calm.from, calm.to, longest_notice(children, other))
      }
    }

    to = min(effect.timing.earliest - longest_notice(children, effect), end)
    if to - from >= shortest { found.push(Stretch { from, to }) }
    from = max(from, effect.over_by())
  }

  if end - from >= shortest { found.push(Stretch { from, to: end }) }
  found
}
