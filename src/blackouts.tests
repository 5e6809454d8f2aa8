// Nobody can watch for a moment that comes in a total blackout. These scenes use `dark_theater`.
// Sam has no child saved, so he's warned of everything with 30 seconds' notice.
import calls { Seen }
import test_tabs { css, wait }
import server/scenarios
import ../share/child { Child }
import ../share/limits { Limits }
import ../share/plan { Plan }
import ../share/show_time { clock }
import ./account { joined }
import ./children
import ./cues
import ./fixtures/other_shows { dark_theater }
import ./fixtures/theater { at, moment }
import ./main { play }

with scenarios

const cat = "Cat creeps in"

// Each effect that's warned of, with its moment and its shortest and longest waits.
fn waits(shown: Plan) -> List<Text> {
  shown.warnings.flat_map(warning => {
    seen = warning.landmark
    warning.effects.map(it => {
      "{seen.what}: {it.what} {clock(plan.shortest_wait(seen, it))} to {clock(plan.longest_wait(seen, it))}"
    })
  })
}

const both_on_lamp: List<Text> = ["Lamp: Blackout 2:50 to 3:05", "Lamp: Bang 5:30 to 5:50"]

test "no warning uses a hidden moment, even for a child who is fine with the dark" {
  play(() => {
    (theater, ann) = (dark_theater(), joined("ann"))
    theater.publish()
    expect waits(theater.guide_for(theater.sam).acts[0].plan) == both_on_lamp
    expect theater.guide_for(theater.sam).acts[0].plan.warnings.size == 1
      and theater.guide_for(theater.sam).caution is none

    limits = Limits { ..Limits.strictest(30), darkness: 4 }
    _ = ann.send(Server.children.add(Child { name: "Kit", limits, what_helps: "" }))
    expect waits(theater.guide_for(ann).acts[0].plan) == ["Lamp: Bang 5:30 to 5:50"]
  })
}

test "an effect is announced if only a hidden moment comes early enough" {
  play(() => {
    theater = dark_theater()
    theater.sam.send(
      Server.cues.remove_landmark(theater.show_id, Seen.of(theater.landmark("Lamp")))
    )
    theater.publish()
    expect theater.guide_for(theater.sam).acts[0].plan.announced.map(it => it.what)
      == ["Blackout", "Bang"]
    expect theater.guide_for(theater.sam).acts[0].plan.warnings.is_empty()
  })
}

table CatTimes  | earliest: Str | latest: Str | bang_warning: Str {
  just_covered  | "5:05"        | "6:29"      | "Lamp: Bang 5:30 to 5:50"
  may_be_before | "5:04"        | "6:29"      | "Cat creeps in: Bang 1:11 to 2:46"
  may_be_after  | "5:05"        | "6:30"      | "Cat creeps in: Bang 1:10 to 2:45"
  just_clear    | "6:35"        | "6:40"      | "Cat creeps in: Bang 1:00 to 1:15"
}

test "a moment is only passed over if the blackout covers it at every recorded timing" {
  times = each(CatTimes.all)
  play(() => {
    theater = dark_theater()
    theater.change_moment(cat, it => it = moment(cat, times.earliest, times.latest))
    theater.publish()
    expect waits(theater.guide_for(theater.sam).acts[0].plan)[1] == times.bang_warning
  })
}

test "darkness that's only rated strong hides nothing" {
  play(() => {
    theater = dark_theater()
    theater.change_effect("Blackout", it => it.intensity = :strong)
    theater.publish()
    expect waits(theater.guide_for(theater.sam).acts[0].plan)[1]
      == "Cat creeps in: Bang 2:10 to 2:30"
  })
}

test "narrowing a blackout until it hides a published moment marks the guide" with test_tabs {
  play(() => {
    theater = dark_theater()
    theater.change_effect("Blackout", it => it.latest = at("5:40"))
    theater.publish()
    expect waits(theater.guide_for(theater.sam).acts[0].plan)[1]
      == "Cat creeps in: Bang 2:10 to 2:30"

    theater.change_effect("Blackout", it => it.latest = at("5:21"))
    expect theater.guide_for(theater.sam).caution is none
    theater.change_effect("Blackout", it => it.latest = at("5:20"))
    expect theater.guide_for(theater.sam).caution is not none
      and theater.review().status is :out_of_date
    expect theater.guide_for(theater.sam).caution?.reasons == some([:landmark_hidden])
    tab = theater.cleo.open_tab("/backstage/{theater.show_id}/guide")
    expect tab.texts(css(".changes .what")) == [cat, "Blackout"]
    expect tab.texts(css(".changes .badge")) == ["Moment hidden by a blackout", "Times narrowed"]
    expect tab.texts(css(".changes small"))
      == ["From in sight to hidden by “Blackout”", "From 5:00–5:40 to 5:00–5:20"]

    theater.publish()
    expect theater.guide_for(theater.sam).caution is none
    expect waits(theater.guide_for(theater.sam).acts[0].plan)[1].starts_with("Lamp: Bang")
  })
}

test "the preview lists the moments that are hidden, and those that may be" with test_tabs {
  play(() => {
    theater = dark_theater()
    tab = theater.cleo.open_tab("/backstage/{theater.show_id}/guide")
    expect tab.texts(css(".dark-moments li")) == ["Cat creeps in: Hidden by Blackout"]
    expect tab.texts(css(".landmark h3")) == ["Lamp"]
    expect tab.texts(css(".warnings .when"))
      == ["Comes 2 min 50 sec to 3 min 5 sec later", "Comes 5 min 30 sec to 5 min 50 sec later"]

    for times in CatTimes.all {
      theater.change_moment(cat, it => it = moment(cat, times.earliest, times.latest))
      wait(2s)
      listed: List<Text> = match times {
        :just_covered => ["Cat creeps in: Hidden by Blackout"]
        :may_be_before | :may_be_after => ["Cat creeps in: May be hidden by Blackout"]
        :just_clear => []
      }

      expect tab.texts(css(".dark-moments li")) == listed
    }

    theater.change_moment(cat, it => it = moment(cat, "5:20", "5:30"))
    theater.change_effect("Blackout", it => it.intensity = :strong)
    wait(2s)
    expect tab.count(css(".dark-moments")) == 0
  })
}
