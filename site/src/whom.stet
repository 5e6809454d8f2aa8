// Which children an effect is listed for. Each list keeps the order that it's given.
import ../../share/blackouts { can_be_seen }
import ../../share/plan { ActPlan, Plan, Warning }
import ../../share/show { Act, Effect, Landmark, Show }
import ../../share/wording
import ../../src/children { OwnChild }
import ../../src/guides { FamilyGuide }
import ./seat_steps { Step }
import ./up_next { Awaited }

// Only a guide for several children names them beside its effects.
pub fn to_name(guide: FamilyGuide) -> [OwnChild] {
  if guide.children.size > 1 { guide.children } else { [] }
}

pub fn troubled(children: [OwnChild], effect: Effect) -> List<OwnChild> {
  children.filter(it => it.child.limits.are_exceeded_by(effect))
}

// A warning only names those to whom it gives full notice.
pub fn warned(children: [OwnChild], effect: Effect, landmark: Landmark) -> List<OwnChild> {
  claim result == children.filter(it => {
    it.child.limits.are_exceeded_by(effect)
      and landmark.timing.latest + it.child.limits.notice <= effect.timing.earliest
  })

  troubled(children, effect)
    .filter(it => plan.shortest_wait(landmark, effect) >= it.child.limits.notice)
}

// An announcement names the rest.
pub fn announced(children: [OwnChild], effect: Effect, shown: Plan) -> List<OwnChild> {
  claim every it: OwnChild {
    result.has(it)
      == (children.has(it)
        and it.child.limits.are_exceeded_by(effect)
        and not shown.gives_notice(effect, it.child.limits.notice))
  }

  troubled(children, effect).filter(it => not shown.warns_in_time(effect, it.child.limits.notice))
}

// What a parent relies on, for any one of their children and any effect.
pub proof fn names_are_right(
  show: Show,
  act: Act,
  children: [OwnChild],
  own: OwnChild,
  effect: Effect,
) {
  require children.has(own)

  spec limits = own.child.limits
  spec shown = plan.for_act(show, act, children.map(it => it.child.limits))
  spec is_announced = shown.announced.has(effect) and announced(children, effect, shown).has(own)
  spec is_warned = any warning in shown.warnings {
    warning.effects.has(effect) and warned(children, effect, warning.landmark).has(own)
  }

  // It's listed with their name just if it's above their limits, and only in one of the two ways.
  claim (is_announced or is_warned)
    == (show.effects.has(effect) and effect.act == act.number and limits.are_exceeded_by(effect))
  claim not (is_announced and is_warned)

  // They never go without a warning because another child needs longer.
  claim if is_announced {
    every landmark in show.landmarks {
      if landmark.act == act.number and can_be_seen(landmark, show.effects) {
        landmark.timing.latest + limits.notice > effect.timing.earliest
      }
    }
  }

  prove children.map(it => it.child.limits).has(limits)

  prove if limits.are_exceeded_by(effect) and not shown.gives_notice(effect, limits.notice) {
    announced(children, effect, shown).has(own)
  }

  prove every warning in shown.warnings {
    warned(children, effect, warning.landmark).has(own)
      == (limits.are_exceeded_by(effect)
        and warning.landmark.timing.latest + limits.notice <= effect.timing.earliest)
  }
}

// An effect from an earlier step keeps the names that it had there.
pub fn awaiting(children: [OwnChild], awaited: Awaited, shown: Plan) -> List<OwnChild> {
  match awaited.after {
    some(landmark) => warned(children, awaited.effect, landmark)
    none => announced(children, awaited.effect, shown)
  }
}

// These two give the ids of the children that each effect is for.
fn in_announcements(children: [OwnChild], shown: Plan) -> List<List<Text>> {
  shown.announced.map(effect => ids(announced(children, effect, shown)))
}

fn in_warning(children: [OwnChild], warning: Warning) -> List<List<Text>> {
  warning.effects.map(effect => ids(warned(children, effect, warning.landmark)))
}

fn ids(children: [OwnChild]) -> List<Text> { children.map(it => it.id) }

// The children who are named anywhere on one of the seat's steps.
pub fn on_step(children: [OwnChild], acts: [ActPlan], step: Step) -> List<OwnChild> {
  shown = acts[step.act_at()].plan
  by_effect = match step {
    :start => acts.flat_map(it => in_announcements(children, it.plan))
    :interval(act_at) => up_next.into_interval(acts[act_at - 1])
        .map(it => ids(troubled(children, it)))
      + in_announcements(children, shown)
    :warning(_, warning_at) => in_warning(children, shown.warnings[warning_at])
      + up_next.still_awaited(shown, warning_at).map(it => ids(awaiting(children, it, shown)))
  }

  children.filter(own => by_effect.any(named => named.has(own.id)))
}

// Whom every effect is for, in a form that a new name doesn't change.
pub fn by_id(children: [OwnChild], acts: [ActPlan]) -> List<List<Text>> {
  acts.flat_map(part => {
    in_announcements(children, part.plan)
      + part.plan.warnings.flat_map(it => in_warning(children, it))
  })
}

pub fn names(children: [OwnChild]) -> Text { wording.names(children.map(it => it.child.name)) }

pub fn possessive(children: [OwnChild], of_several: Str) -> Text {
  if children is [own] { "{own.child.name}'s" } else { of_several }
}

pub fn title(children: [OwnChild]) -> Text {
  match children {
    [] => "The full guide"
    [own] => "{own.child.name}'s guide"
    else => "All together"
  }
}
