// What a family in their seat has to keep an eye out for, besides the step that's on the screen.
import ../../share/plan { Plan }

// The next warning's landmark, and any later one that could come while this step's effects are
// still awaited, or before that next one. A family that only watched for one at a time could miss
// those. Step 0 is before the show, and step n is the nth warning.
pub fn landmarks(shown: Plan, step: Size) -> List<Text> {
  // They're only told that there are no more warnings if that's true.
  claim result.is_empty() == (step >= shown.warnings.size)

  // No landmark can go by unlisted before they've had a chance to step on.
  claim every i in step..shown.warnings.size {
    later = shown.warnings[i].landmark
    on_screen = if step == 0 { shown.announced } else { shown.warnings[step - 1].effects }
    result.has(later.what)
      or (later.timing.earliest > shown.warnings[step].landmark.timing.latest
        and every it in on_screen { later.timing.earliest > it.timing.latest + it.length })
  }

  next = shown.warnings.get(step) else return []
  awaited = if step == 0 { shown.announced } else { shown.warnings[step - 1].effects }
  busy_until = max(awaited.map(it => it.over_by()).max() else 0, next.landmark.timing.latest)
  shown.warnings[step..]
    .filter(it => it.landmark.timing.earliest <= busy_until)
    .map(it => it.landmark.what)
}
