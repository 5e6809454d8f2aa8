// A show of one 30-minute act, each of whose two warnings is taller than a phone:
//
//      2:00                          moment  Lamp
//      3:00, 4:00 and so on to 9:00  effect  Bang 1 to Bang 7   bang, strong, 2 s
//     10:00                          moment  Cat
//     10:30, 11:30, up to 16:30      effect  Bang 8 to Bang 14  bang, strong, 2 s
//     20:00                          effect  Blackout           darkness, intense, 90 s
import ../share/child { Child }
import ../share/limits { Limits }
import ../share/show { Details }
import ../share/show_time { clock }
import ./people { invited }
import ./shows
import ./theater { Theater, effect, moment }

// This Maya is warned of everything.
pub const maya = Child { name: "Maya", limits: Limits.strictest(30), what_helps: "" }

// Its guide is published.
pub fn fireworks() -> Theater {
  (sam, cleo) = (invited("sam", :stage_manager).0, invited("cleo", :coordinator).0)
  details = Details { title: "Fireworks", synopsis: "", minutes: 30 }
  theater = Theater { sam, cleo, show_id: sam.send(Server.shows.add(details)) }
  theater.add_moment(moment("Lamp", "2:00", "2:00"))
  theater.add_moment(moment("Cat", "10:00", "10:00"))
  for i in 0..14 {
    time = clock(if i < 7 { 180 + i * 60 } else { 630 + (i - 7) * 60 })
    theater.add_effect(effect("Bang {i + 1}", time, time, length: 2))
  }

  theater.add_effect(effect("Blackout", "20:00", "20:00", :darkness, :intense, 90))
  theater.publish()
  theater
}
