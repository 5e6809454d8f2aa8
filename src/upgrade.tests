// The files in test/before_acts/ were saved in a scene by the last release that had no acts. The
// Storm is published there. Ann has read it, and Bo has only read an earlier edition.
import json
import test_tabs { BrowserTab, css, wait }
import server/scenarios
import ../share/show { Timing }
import ./account { signed_in }
import ./children
import ./fixtures/families { maya, parent_of, theo }
import ./fixtures/other_shows { parade }
import ./fixtures/screens { is_marked, says_updated, says_warnings_changed, sit }
import ./fixtures/theater { Theater, effect }
import ./guides
import ./main { play, play_from }

with scenarios
with test_tabs

const first_file: [u8] = embed "../test/before_acts/state.0"
const second_file: [u8] = embed "../test/before_acts/state.1"
const show_id = "0668a13e0d10f8fbee16c1297b9c73c5"

// What Ann's tab kept in the seat, at her first warning.
const seat_steps: Str = embed "../test/before_acts/seat.json"

// What Sam's device kept of a run, in which he marked the house lights at 0:12.
const unsaved_run = `{"by_show":{"0668a13e0d10f8fbee16c1297b9c73c5":{"curtain_up":"2027-03-01T09:00:00.808332Z","marks":[{"cue_id":"0668a13e0dc4a8caf2c912f028f12ae7","at":12}]}}}`

fn play_upgraded(scene: fn(Theater)) {
  play_from([("data/state.0", first_file), ("data/state.1", second_file)], () => {
    // Every scene numbers its calls alike, so the server has to forget those that made the files.
    wait(72h)
    scene(Theater { sam: signed_in("sam"), cleo: signed_in("cleo"), show_id })
  })
}

fn speaks_of_acts(tab: BrowserTab) -> Bool {
  ["Act ", " act", "nterval"].any(word => tab.has_text(css("main"), word))
}

test "a guide from before acts reads as it did, with no mark and no notice of an update" {
  play_upgraded(theater => {
    ann = signed_in("ann")
    expect ann.send(Server.guides.list()).map(it => it.reading) == [:same]
    tab = ann.open_tab("/shows/{show_id}")
    expect tab.texts(css(".announcements strong")) == ["The house lights go out"]
    expect tab.texts(css(".landmark h3"))
      == ["The keeper lights a lamp", "The keeper puts on a coat", "The cat hides"]
    expect tab.texts(css(".warnings strong")) == ["A door slams", "Thunder", "Lightning"]
    expect tab.texts(css(".calm-list strong")) == ["0:45–5:30", "7:02–14:30", "16:50–30:00"]
    expect not speaks_of_acts(tab) and not says_updated(tab)
    expect not is_marked(tab) and theater.review().status is :up_to_date

    theater.publish("The foyer is quiet.")
    wait(2s)
    expect not says_updated(tab)
  })
}

test "a family that had a notice of an update before acts still has it" {
  play_upgraded(theater => {
    tab = signed_in("bo").open_tab("/shows/{show_id}")
    expect says_updated(tab)

    // The edition that Bo read had no note.
    theater.publish()
    wait(2s)
    expect not says_updated(tab)
  })
}

test "a tab that was in the seat before acts keeps its step" {
  play_upgraded(_ => {
    tab = signed_in("ann").open_tab("/")
    tab.store(:session, "seat/{show_id}/first", seat_steps)
    tab.visit("/shows/{show_id}/follow?step=1")
    expect tab.is_visible("Warning 1 of 3") and not says_warnings_changed(tab)
    expect not speaks_of_acts(tab)
  })
}

// If this changes, a tab that's in the seat during an upgrade goes back to the start.
test "what a tab remembers of All together is the same in every release" {
  play(() => {
    theater = Theater.staging(parade)
    theater.add_effect(effect("Drum", "1:00", "1:00", act: 2))
    theater.publish()
    ann = parent_of([maya, theo])
    tab = sit(ann.open_tab("/shows/{theater.show_id}?child=all"))
    drum = `{"id":"`
      + theater.effect("Drum").id
      + `","what":"Drum","timing":{"earliest":60,"latest":60},"length":1,"kind":"bang","intensity":"strong","act":2}`
    plans = ["", drum].map(it => `{"announced":[` + it + `],"warnings":[],"calm":[]}`).join(",")
    whom = json.encode([ann.send(Server.children.mine()).map(it => it.id)])
    expect tab.stored(:session, "seat/{theater.show_id}/all") == json.encode(plans + whom)
  })
}

test "a run that a device kept from before acts can be saved" {
  play_upgraded(theater => {
    tab = theater.sam.open_tab("/")
    tab.store(:unsent, "rehearsals", unsaved_run)
    tab.visit("/backstage/{show_id}/rehearsal")
    expect tab.texts(css("li .badge")) == ["0:12, earliest yet"] and not speaks_of_acts(tab)
    tab.click("Save this run")
    expect theater.effect("The house lights go out").timing == Timing { earliest: 12, latest: 30 }
    expect not speaks_of_acts(tab)
  })
}
