import tasks
import server/scenarios
import ../share/show { Details }
import ./account { joined }
import ./main { play }
import ./people { invited }
import ./theater { Theater, effect, moment, storm }
import ./shows

with scenarios

test "a cue's times are in order, and within the show" {
  play(() => {
    theater = Theater()
    expect theater.add_effect(effect("A gong", "9:00", "8:59")) fails e
      and e.message == "The latest time can't be before the earliest."
    expect theater.add_moment(moment("A bow", "29:00", "30:01")) fails e
      and e.message == "That's after the show ends, at 30:00."
    theater.add_moment(moment("A bow", "30:00", "30:00"))
  })
}

test "a show can't be cut short of its cues" {
  play(() => {
    Theater { sam, show_id } = Theater()
    too_short = Edit.of(storm, Details { ..storm, minutes: 16 })
    expect sam.send(Server.shows.change_details(show_id, too_short)) fails e
      and e.message.contains("Some cues come later")
    long_enough = Edit.of(storm, Details { ..storm, minutes: 17 })
    expect sam.send(Server.shows.change_details(show_id, long_enough)).minutes == 17
  })
}

test "a screen that's behind can't soften or remove an effect that has been strengthened" {
  play(() => {
    theater = Theater()
    (sam, show_id, door) = (theater.sam, theater.show_id, theater.effect("A door slams"))
    theater.change_effect("A door slams", it => it.intensity = :intense)
    late = Edit.of(EffectEntry(door), EffectEntry { ..EffectEntry(door), what: "A door bangs" })
    expect sam.send(Server.cues.change_effect(show_id, door.id, late)) fails e
      and e.code == "changed_elsewhere"
    expect sam.send(Server.cues.remove_effect(show_id, Seen.of(door))) fails e
      and e.code == "changed_elsewhere"
    expect theater.effect("A door slams").intensity is :intense
  })
}

test "a moment that has been removed can't be edited" {
  play(() => {
    theater = Theater()
    (sam, show_id, cat) = (theater.sam, theater.show_id, theater.landmark("The cat hides"))
    sam.send(Server.cues.remove_landmark(show_id, Seen.of(cat)))
    late = Edit.of(LandmarkEntry(cat), moment("The cat runs", "14:00", "14:40"))
    expect sam.send(Server.cues.change_landmark(show_id, cat.id, late)) fails e
      and e.message == "Someone has removed that cue."
    expect theater.show().landmarks.size == 2
  })
}

test "two stage managers add effects at the same time, and none is lost" {
  play(() => {
    theater = Theater()
    managers = [copy theater.sam, invited("sue", :stage_manager).0]
    simulate(only: [], () => {
      _ = tasks.map_index(6, i => {
        adding = Server.cues.add_effect(theater.show_id, effect("Drum {i}", "20:00", "21:00"))
        managers[i % 2].post_call(adding)
      })
    })

    expect theater.show().effects.size == 4 + 6
  })
}

test "neither a coordinator nor a family can change a cue" {
  play(() => {
    theater = Theater()
    (show_id, thunder) = (theater.show_id, theater.effect("Thunder"))
    for caller in [invited("cleo", :coordinator).0, joined("ann")] {
      expect caller.send(Server.cues.add_effect(show_id, effect("A gong", "9:00", "9:00"))) fails e
        and e.kind is :forbidden
      expect caller.send(Server.cues.remove_effect(show_id, Seen.of(thunder))) fails e
        and e.kind is :forbidden
    }
  })
}
