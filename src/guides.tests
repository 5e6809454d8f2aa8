import calls { Seen }
import tasks
import test_tabs { BrowserTab, css }
import server/scenarios { anonymous, becomes_true, kill, start }
import ../share/show_time { clock }
import ./account { joined }
import ./children
import ./cues
import ./fixtures/families { maya, maya_minding_everything, parent_of, theo }
import ./fixtures/other_shows { fireworks }
import ./fixtures/screens { is_marked, open_guide, open_page, says_updated }
import ./fixtures/theater { Theater, effect, moment }
import ./main { play }
import ./publishing

with scenarios

test "a guide can only be read while it's published, and by someone who is signed in" {
  play(() => {
    (theater, bo) = (Theater(), joined("bo"))
    asking = Server.guides.if_published(theater.show_id, none)
    insisting = Server.guides.one(theater.show_id, none)
    expect bo.send(Server.guides.list()).is_empty() and bo.send(asking) is none
    expect bo.send(insisting) fails e and e.kind is :not_found
    theater.publish()
    expect bo.send(insisting).details.title == "The Storm" and bo.send(asking) == bo.send(insisting)
    expect anonymous().send(asking) fails e and e.kind is :signed_out
    expect anonymous().send(insisting) fails e and e.kind is :signed_out
    theater.withdraw()
    expect bo.send(asking) is none
    expect bo.send(insisting) fails e and e.kind is :not_found
  })
}

test "a family can't ask for the guide of another family's child" {
  play(() => {
    theater = Theater()
    theater.publish()
    (bo, mayas) = (joined("bo"), Whose.child(joined("ann").send(Server.children.add(maya))))
    refusal = "That child isn't saved in your account."
    expect bo.send(Server.guides.if_published(theater.show_id, mayas)) fails e
      and e.message == refusal
    expect bo.send(Server.guides.one(theater.show_id, mayas)) fails e and e.message == refusal
  })
}

test "a family with no child is warned of everything, with 30 seconds' notice" {
  play(() => {
    theater = Theater()
    theater.add_effect(effect("A tap", "5:29", "5:29", :bang, :mild))
    theater.add_effect(effect("A haze", "5:30", "5:30", :smoke, :mild))
    theater.publish()

    // The lamp is lit by 5:00.
    shown = theater.guide_for(joined("bo")).acts[0].plan
    expect shown.announced.map(it => it.what) == ["The house lights go out", "A tap"]
    expect shown.warnings[0].effects.map(it => it.what) == ["A haze", "A door slams"]
  })
}

test "of two shows, only the one that has changed is marked" {
  play(() => {
    (older, ann) = (Theater(), parent_of([maya, theo]))
    newer = Theater.run_by(copy older.sam, copy older.cleo)
    older.publish()
    newer.publish()
    older.add_effect(effect("A cannon", "20:00", "21:00"))
    expect ann.send(Server.guides.list()).map(it => (it.id, it.is_out_of_date))
      == [(newer.show_id, false), (older.show_id, true)]
    expect newer.guide_for(ann).caution is none and older.guide_for(ann).caution is not none
  })
}

test "a new or stronger effect marks the guide, through a restart, until it's published again" {
  play(() => {
    (theater, ann) = (Theater(), parent_of([maya, theo]))
    theater.publish()
    published = theater.guide_for(ann)
    expect published.caution is none

    theater.add_effect(effect("A tap", "20:00", "20:00", :bang, :mild))
    expect theater.guide_for(ann).caution
      == Caution { reasons: [:effect_added], surprises_above_limits: 0 }
    theater.change_effect("A door slams", it => it.intensity = :strong)
    kill()
    start([])
    expect theater.guide_for(ann).caution
      == Caution { reasons: [:effect_added, :effect_stronger], surprises_above_limits: 1 }
    expect theater.guide_for(ann).acts[0].plan == published.acts[0].plan
    expect ann.send(Server.guides.list())[0].is_out_of_date

    theater.publish()
    expect theater.guide_for(ann).caution is none
    expect theater.guide_for(ann).acts[0].plan.warnings[0].effects[0].what == "A door slams"
  })
}

test "a family is told of each sort of risky change, and of no harmless one" {
  play(() => {
    (theater, ann) = (Theater(), parent_of([maya, theo]))
    theater.publish()
    cat = Seen.of(theater.landmark("The cat hides"))
    theater.sam.send(Server.cues.remove_landmark(theater.show_id, cat))
    expect theater.guide_for(ann).caution
      == Caution { reasons: [:landmark_removed], surprises_above_limits: 0 }

    theater.add_moment(moment("A bow", "29:00", "29:30"))
    theater.add_effect(effect("A cannon", "20:00", "21:00"))
    theater.change_effect(
      "A door slams",
      it => it = effect("A gate", "6:00", "7:01", :noise, :strong, 3),
    )
    theater.change_moment("The keeper lights a lamp", it => it = moment("A lamp", "4:00", "5:01"))
    expect theater.guide_for(ann).caution?.reasons == some([
      :effect_added, :effect_stronger, :effect_longer, :effect_other_kind, :effect_moved,
      :effect_reworded, :landmark_removed, :landmark_moved, :landmark_reworded,
    ])
  })
}

test "if an effect is added while the guide is being published, it's never missed silently" {
  play(() => {
    (theater, ann) = (Theater(), parent_of([maya, theo]))
    theater.publish()
    publishing = Server.publishing.publish(Seen.of(theater.review().proposal), "Again")
    adding = Server.cues.add_effect(theater.show_id, effect("A cannon", "20:00", "21:00"))
    simulate(only: [], () => {
      _ = tasks.map_index(2, i => {
        if i == 0 { theater.cleo.post_call(publishing) } else { theater.sam.post_call(adding) }
      })
    })

    expect theater.guide_for(ann).caution?.surprises_above_limits == 1
  })
}

test "a very long cue sheet is published, and each of its effects is warned of" {
  set_time_limit(3m)
  play(() => {
    (theater, padding) = (Theater(), "x".repeat(130))
    for i in 0..200 {
      (seen, heard) = (clock(i * 8), clock(i * 8 + 40))
      theater.add_moment(moment("{padding} {i}", seen, seen))
      theater.add_effect(effect("{padding} {i}", heard, heard))
    }

    theater.publish()
    long = theater.guide_for(joined("bo")).acts[0].plan
    expect long.announced.size + long.warnings.sum(it => it.effects.size) == 204
  })
}

// ## Through the page

test "each child gets their own warnings, worked out from the tightest timing" with test_tabs {
  play(() => {
    tab = open_guide(Theater())
    expect tab.is_visible("From the theater: The foyer is quiet.")
    expect tab.is_visible("To get ready: Ear defenders on")

    // The cat may hide only 20 seconds before the thunder, but 50 before the lightning.
    expect tab.texts(css(".landmark h3")) == ["The keeper puts on a coat", "The cat hides"]
    expect tab.texts(css(".landmark p")) == ["At 12:00–13:00", "At 14:00–14:40"]
    expect tab.texts(css(".warnings strong")) == ["Thunder", "Lightning"]
    expect tab.texts(css(".warnings .when"))
      == ["Comes 2 min to 4 min later", "Comes 50 sec to 2 min 30 sec later"]
    expect tab.texts(css("#warning-1 .about > *")) == ["Sudden bang", "Intense", "Lasts 10 sec"]
    expect tab.count(css(".announcements")) == 0
    tab.click(css("summary", text: "2 other effects are within Maya's limits"))
    expect tab.texts(css("details strong")) == ["The house lights go out", "A door slams"]

    // Theo needs a whole minute, so the cat is no use to him.
    tab.click("Theo")
    expect tab.has_text(css("hgroup p"), "Each warning gives at least 1 min to get ready.")
    expect tab.texts(css(".announcements strong")) == ["The house lights go out"]
    expect tab.texts(css(".announcements .when")) == ["At 0:20–0:30"]
    expect tab.texts(css(".landmark h3"))
      == ["The keeper lights a lamp", "The keeper puts on a coat"]
    expect tab.texts(css("#warning-1 .when")) == ["Comes 1 min to 3 min later"]
    expect tab.texts(css("#warning-2 strong")) == ["Thunder", "Lightning"]
  })
}

test "a wait keeps each number on the same line as its unit" with test_tabs {
  play(() => {
    tab = open_guide(Theater())
    expect tab.has_text(css(".warnings"), "2\u{a0}min to 4\u{a0}min later")
    expect tab.has_text(css(".warnings"), "50\u{a0}sec to 2\u{a0}min 30\u{a0}sec later")
  })
}

test "an open guide is marked as soon as an effect is strengthened" with test_tabs {
  play(() => {
    theater = Theater()
    tab = open_guide(theater)
    expect not is_marked(tab)
    theater.change_effect("A door slams", it => it.intensity = :strong)
    expect becomes_true(2s, () => is_marked(tab))
    expect tab.is_visible("1 new or changed effect is above Maya's limits.")
    expect tab.texts(css(".out-of-date li")) == ["Stronger effect"]

    tab.visit("/")
    expect tab.is_visible("Guide is out of date") and tab.is_visible("Maya: see what has changed")
    theater.publish()
    expect becomes_true(2s, () => not tab.is_visible("Guide is out of date"))
    expect tab.texts(css(".outlooks a")) == [
      "Maya: 3 effects to be ready for",
      "Theo: 4 effects to be ready for",
      "All together: 4 effects to be ready for",
    ]
  })
}

test "a new family sees every effect, adds a child, and comes back to that child's guide"
    with test_tabs {
  play(() => {
    Theater().publish()
    tab = joined("bo").open_tab("/")
    tab.click("The Storm")
    expect tab.count(css(".effects li")) == 4
    tab.click("Add your child")
    tab.type("Name or nickname", "Kit")
    for kind in ["Sudden bang", "Darkness", "Flashing light"] { tab.click("{kind}: Never warn") }
    tab.click("Save")
    expect tab.is_visible("Kit's guide")
      and tab.is_visible("This guide has nothing to warn you of.")
    tab.click("Shows")
    expect tab.texts(css(".outlooks a")) == ["Kit: nothing above their limits"]
  })
}

fn style_of(tab: BrowserTab, selector: Str) -> Text {
  tab.attribute(css(selector), "style") else ""
}

test "the timeline shows each child's calm stretches, effects and warnings in their places"
    with test_tabs {
  play(() => {
    // Maya's first effect may start at 15:00, less 30 seconds' notice. Her last is over by 16:50.
    tab = open_guide(Theater())
    expect tab.texts(css(".calm-list strong")) == ["0:00–14:30", "16:50–30:00"]
    expect tab.texts(css(".calm-list span")) == ["14 min 30 sec", "13 min 10 sec"]
    expect tab.is_visible("27 min 40 sec of the 30 min is calm:")
    expect style_of(tab, ".calm-lane .bar:last-child") == "left: 56.11%; width: 43.88%;"
    expect style_of(tab, ".lane.kind-bang .bar") == "left: 50%; width: 3.88%;"
    expect style_of(tab, ".marks a:first-child") == "left: 40%;"
    expect style_of(tab, ".axis span:nth-child(4)") == "left: 50%;"
    expect tab.count(css(".lane")) == 3

    tab.click("Theo")
    expect tab.texts(css(".calm-list strong")) == ["0:45–5:00", "7:02–14:00", "16:50–30:00"]
    expect tab.count(css(".lane.kind-bang .bar")) == 2
      and tab.count(css(".lane.kind-darkness .bar")) == 1
  })
}

test "on a phone, every lane of the guide's timeline and of the preview's has its name"
    with test_tabs {
  set_time_limit(2m)
  play(() => {
    theater = Theater()
    theater.publish()
    for address in ["/shows/{theater.show_id}", "/backstage/{theater.show_id}/guide"] {
      tab = theater.cleo.open_tab(address)
      tab.resize(390, 800)
      expect tab.texts(css(".lane-name > span:last-child"))
        == ["Watch for", "Calm", "Bangs", "Dark", "Flashes", "Minutes"]
      expect not tab.overflows_horizontally(css(".timeline"))
    }
  })
}

test "changing a child's limits from their guide comes back to new warnings" with test_tabs {
  play(() => {
    tab = open_guide(Theater())
    tab.click("Theo")
    tab.click("Change limits")
    tab.type("Time to get ready", "At least 20 sec")
    tab.click("Save")
    expect tab.is_visible("Theo's guide")
    expect tab.texts(css(".landmark h3")) == ["The keeper lights a lamp", "The cat hides"]
    expect tab.count(css("#warning-1 .meter .lit")) == 2
  })
}

test "canceling a change of limits comes back to that child's guide, as it was" with test_tabs {
  play(() => {
    tab = open_page(parent_of([maya_minding_everything, theo]), fireworks())
    for label in ["Theo", "Change limits", "Sudden bang: Never warn", "Cancel"] { tab.click(label) }
    expect tab.is_visible("Theo's guide") and tab.count(css(".effects li")) == 15
  })
}

test "a guide's page says that it's withdrawn, and comes back by itself" with test_tabs {
  play(() => {
    theater = fireworks()
    tab = open_page(parent_of([maya_minding_everything, theo]), theater)
    tab.click("Theo")
    theater.withdraw()
    expect becomes_true(2s, () => tab.is_visible("There's no published guide for that show."))
    expect tab.is_visible("Your children") and tab.is_visible("Sign out")

    theater.publish()
    expect becomes_true(2s, () => tab.is_visible("Theo's guide"))
    expect not is_marked(tab) and not says_updated(tab)
  })
}

test "the links to a child's guide, and into and out of their seat, keep to that child"
    with test_tabs {
  play(() => {
    Theater().publish()
    tab = parent_of([maya, theo]).open_tab("/")
    tab.click("Theo: 4 effects to be ready for")
    expect tab.is_visible("Theo's guide")
    tab.click("Follow in your seat")
    tab.click("Close")
    expect tab.is_visible("Theo's guide")

    tab.click("Maya")
    tab.click("Follow in your seat")
    tab.click("Next warning")
    expect tab.is_visible("To get ready: Ear defenders on")
  })
}

test "a show with no visible moments has every effect announced, and may have no calm"
    with test_tabs {
  play(() => {
    theater = Theater()
    for seen in theater.show().landmarks {
      theater.sam.send(Server.cues.remove_landmark(theater.show_id, Seen.of(seen)))
    }

    theater.add_effect(effect("A gale", "0:00", "0:00", :noise, :intense, 1_800))
    tab = open_guide(theater)
    expect tab.texts(css(".announcements strong")) == ["A gale", "Thunder", "Lightning"]
    expect not tab.is_visible("This guide has nothing to warn you of.")
    expect tab.is_visible("There's no calm stretch of a minute or more.")
    tab.click("Follow in your seat")
    expect tab.texts(css(".announcements strong")) == ["A gale", "Thunder", "Lightning"]
  })
}
