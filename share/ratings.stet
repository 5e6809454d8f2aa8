// The scale on which a stage manager rates an effect.

pub table Kind | label: Str       | group: Str {
  bang         | "Sudden bang"    | "Bangs"
  noise        | "Loud noise"     | "Noise"
  darkness     | "Darkness"       | "Dark"
  flash        | "Flashing light" | "Flashes"
  glare        | "Bright light"   | "Glare"
  smoke        | "Smoke or fog"   | "Smoke"
}

pub table Intensity | label: Str | level: Int {
  mild              | "Mild"     | 1
  moderate          | "Moderate" | 2
  strong            | "Strong"   | 3
  intense           | "Intense"  | 4
}

// A child's limit is saved as one of these levels, and the claims about limits go by them.
claim Intensity.all.map(it => it.level) == [1, 2, 3, 4]

// Stage managers and families are shown the same examples, so that a level means the same to both.
pub table example(kind: Kind, intensity: Intensity) -> Str {
  :bang     | :mild     => "a knock on a door"
  :bang     | :moderate => "a door slamming"
  :bang     | :strong   => "a balloon popping"
  :bang     | :intense  => "thunder right overhead"
  :noise    | :mild     => "a busy café"
  :noise    | :moderate => "a vacuum cleaner"
  :noise    | :strong   => "a hand dryer"
  :noise    | :intense  => "a siren close by"
  :darkness | :mild     => "a room at dusk"
  :darkness | :moderate => "a room with a night light"
  :darkness | :strong   => "a dark stage with a faint glow"
  :darkness | :intense  => "a total blackout"
  :flash    | :mild     => "twinkling fairy lights"
  :flash    | :moderate => "one camera flash"
  :flash    | :strong   => "repeated lightning"
  :flash    | :intense  => "a strobe light"
  :glare    | :mild     => "a sunny room"
  :glare    | :moderate => "the lights coming on at night"
  :glare    | :strong   => "a beam sweeping over the seats"
  :glare    | :intense  => "headlights in your eyes"
  :smoke    | :mild     => "a light haze"
  :smoke    | :moderate => "fog that stays on the stage"
  :smoke    | :strong   => "fog that reaches the front rows"
  :smoke    | :intense  => "thick smoke that you can smell"
}
