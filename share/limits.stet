// What a child can manage without a warning.
import ./ratings { Kind }
import ./show { Effect }

// The strongest level that a child is fine with. At 0, even a mild effect needs a warning.
pub type Limit = Int where 0 <= it <= 4, "Choose one of the levels."

// How many seconds a child needs to get ready.
pub type Notice = Int where 10 <= it <= 300, "Choose from 10 seconds to 5 minutes."

pub data Limits {
  bang: Limit,
  noise: Limit,
  darkness: Limit,
  flash: Limit,
  glare: Limit,
  smoke: Limit,
  notice: Notice,
}

// The limits of a child who has to be warned of everything.
pub fn Limits.strictest(notice: Notice) -> Limits {
  Limits { bang: 0, noise: 0, darkness: 0, flash: 0, glare: 0, smoke: 0, notice }
}

pub fn Limits.for_kind(self, kind: Kind) -> Limit {
  match kind {
    :bang => @bang
    :noise => @noise
    :darkness => @darkness
    :flash => @flash
    :glare => @glare
    :smoke => @smoke
  }
}

pub fn Limits.are_exceeded_by(self, effect: Effect) -> Bool {
  // Other claims rest on this function, so these pin it down by themselves.
  spec level = effect.intensity.level
  claim result
    == ((effect.kind is :bang and level > @bang)
      or (effect.kind is :noise and level > @noise)
      or (effect.kind is :darkness and level > @darkness)
      or (effect.kind is :flash and level > @flash)
      or (effect.kind is :glare and level > @glare)
      or (effect.kind is :smoke and level > @smoke))
  claim if @for_kind(effect.kind) == 0 { result }
  claim if effect.intensity is :intense and @for_kind(effect.kind) < 4 { result }

  effect.intensity.level > @for_kind(effect.kind)
}

// In share/, `children` is the limits of each child that a guide is for, which is often just one.
pub fn troubles_any(children: [Limits], effect: Effect) -> Bool {
  claim result == any child in children { child.are_exceeded_by(effect) }

  children.any(it => it.are_exceeded_by(effect))
}

// The longest notice that any of them needs of the effect, leaving out those who need more than
// `up_to`. It's 0 if that leaves nobody whose limits it's above.
pub fn longest_notice(children: [Limits], effect: Effect, up_to: Int = Int.max_value()) -> Int {
  claim every child in children {
    if child.are_exceeded_by(effect) and child.notice <= up_to { child.notice <= result }
  }

  claim result == 0 or any child in children {
    child.are_exceeded_by(effect) and child.notice <= up_to and child.notice == result
  }

  var longest = 0
  for child in children {
    if child.are_exceeded_by(effect) and longest < child.notice <= up_to { longest = child.notice }
  }

  longest
}
