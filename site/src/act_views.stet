// A guide or its preview, act by act, with the intervals between.
import icons { Icon }
import ../../share/plan { ActPlan }
import ../../share/show { Act }
import ../../share/wording
import ../../src/children { OwnChild }
import ./plan_views { Announcements, Warnings }
import ./timeline { Timeline }

// Warnings are numbered through the whole show.
pub fn warnings_before(acts: [ActPlan], at: Size) -> Int {
  acts[..at].sum(it => it.plan.warnings.size)
}

// It's for a show of several acts, each of which also has its own total.
pub view CalmTotal(acts: [ActPlan]) {
  live calm = acts.sum(it => it.plan.calm.sum(stretch => stretch.length()))
  live whole = acts.sum(it => it.act.running_time())

  <p class="show-calm-total">
    "{wording.length(@calm)} of the {wording.length(@whole)} is calm. "
    if acts.size == 2 { "The interval isn't counted." } else { "The intervals aren't counted." }
  </p>
}

pub view ActByAct(acts: [ActPlan], named: [OwnChild] = []) {
  for at, part in acts key part.act.number {
    (act, first) = (part.act, warnings_before(acts, at) + 1)
    <div class="act" id="act-{act.number}">
      if not act.is_the_only_one() { <h3 class="act-title">"Act {act.number}"</h3> }
      <Timeline plan={part.plan} act={act} named={named} first={first}/>
      <ActWarnings part={part} named={named} first={first}/>
    </div>
    <Interval after={act}/>
  }
}

pub view ActWarnings(part: ActPlan, named: [OwnChild], first: Int = 1) {
  if not part.plan.announced.is_empty() {
    <Announcements plan={part.plan} act={part.act} named={named}/>
  }
  <Warnings warnings={part.plan.warnings} act={part.act} named={named} first={first}/>
}

view Interval(after: Act) {
  if after.interval_after is some(minutes) {
    <p class="interval">
      <Icon name={icons.coffee}/>
      <span><strong>"Interval"</strong>", usually {minutes.with_noun("minute", "minutes")}"</span>
    </p>
  }
}
