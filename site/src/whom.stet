// Which children an effect is listed for. Each list keeps the order that it's given.
import ../../share/plan { Plan }
import ../../share/show { Effect, Landmark }
import ../../share/wording
import ../../src/children { OwnChild }
import ../../src/guides { FamilyGuide }

// Only a guide for several children names them beside its effects.
pub fn to_name(guide: FamilyGuide) -> [OwnChild] {
  if guide.children.size > 1 { guide.children } else { [] }
}

pub fn troubled(children: [OwnChild], effect: Effect) -> List<OwnChild> {
  claim result == children.filter(it => it.child.limits.are_exceeded_by(effect))

  children.filter(it => it.child.limits.are_exceeded_by(effect))
}

// A warning only names those to whom it gives full notice.
pub fn warned(children: [OwnChild], effect: Effect, landmark: Landmark) -> List<OwnChild> {
  claim result == children.filter(it => {
    it.child.limits.are_exceeded_by(effect)
      and landmark.timing.latest + it.child.limits.notice <= effect.timing.earliest
  })

  troubled(children, effect)
    .filter(it => plan.shortest_wait(landmark, effect) >= it.child.limits.notice)
}

// An announcement names the rest.
pub fn announced(children: [OwnChild], effect: Effect, shown: Plan) -> List<OwnChild> {
  claim result == children.filter(it => {
    it.child.limits.are_exceeded_by(effect)
      and not shown.gives_notice(effect, it.child.limits.notice)
  })

  troubled(children, effect).filter(own => {
    not shown.warnings.any(it => {
      plan.shortest_wait(it.landmark, effect) >= own.child.limits.notice and it.effects.has(effect)
    })
  })
}

pub fn names(children: [OwnChild]) -> Text { wording.names(children.map(it => it.child.name)) }

pub fn title(children: [OwnChild]) -> Text {
  match children {
    [] => "The full guide"
    [own] => "{own.child.name}'s guide"
    else => "All together"
  }
}
