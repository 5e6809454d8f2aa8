// A made-up show, for a theater that wants to try the app before it enters its own.
import ../share/ratings { Intensity, Kind }
import ../share/show { Description, Details, Effect, Landmark, Length, Show, Timing }
import ../share/show_time { ShowTime }

// A cue's id only has to differ from the others in its show.
pub const lighthouse = Show {
  details: Details {
    title: "The Lighthouse Cat (a sample)",
    synopsis: "On the night of the great storm, the lamp goes out, and only Biscuit the cat knows the way to the top of the tower. Everyone gets home safely.",
    minutes: 55,
  },
  landmarks: [
    landmark("Biscuit climbs into the laundry basket", "4:30", "5:10"),
    landmark("The keeper hangs three socks on the line", "11:00", "12:00"),
    landmark("The keeper puts on her yellow raincoat", "21:30", "22:40"),
    landmark("Biscuit hides under the table", "23:20", "24:10"),
    landmark("The teapot slides along the shelf", "27:00", "28:10"),
    landmark("Biscuit reaches the top of the stairs", "37:30", "39:00"),
    landmark("The sailors unroll a long blue flag", "48:40", "50:20"),
  ],
  effects: [
    effect("The house lights go down", "0:05", "0:20", :darkness, :strong, 12),
    effect("The wind slams the door", "6:10", "6:50", :bang, :moderate, 2),
    effect("Sea mist rolls in", "13:10", "14:00", :smoke, :moderate, 150),
    effect("A ship sounds its foghorn", "14:30", "15:20", :noise, :strong, 6),
    effect("Lightning fills the window", "24:50", "25:40", :flash, :strong, 15),
    effect("A great clap of thunder", "25:00", "25:50", :bang, :intense, 5),
    effect("The lamp goes out", "29:20", "30:30", :darkness, :intense, 25),
    effect("The lamp shines over the audience", "40:10", "41:30", :glare, :strong, 40),
    effect("A confetti cannon goes off", "51:30", "53:00", :bang, :strong, 1),
  ],
}

fn timing(earliest: Str, latest: Str) -> Timing {
  Timing { earliest: seconds(earliest), latest: seconds(latest) }
}

fn seconds(time: Str) -> Int {
  ShowTime.read(time)?.seconds else panic("the sample has a bad time")
}

fn landmark(what: Description, earliest: Str, latest: Str) -> Landmark {
  Landmark { id: "moment-{seconds(earliest)}", what, timing: timing(earliest, latest) }
}

fn effect(
  what: Description,
  earliest: Str,
  latest: Str,
  kind: Kind,
  intensity: Intensity,
  length: Length,
) -> Effect {
  Effect {
    id: "effect-{seconds(earliest)}",
    what,
    timing: timing(earliest, latest),
    length,
    kind,
    intensity,
  }
}
