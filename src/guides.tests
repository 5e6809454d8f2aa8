import calls { Seen }
import tasks
import server/scenarios { TestClient, anonymous, kill, start }
import ./account { joined }
import ./children { maya, theo }
import ./cues
import ./main { play }
import ./publishing
import ./theater { Theater, effect }

with scenarios

// Ann is the parent of Maya, and then of Theo.
pub fn ann_with_children() -> TestClient {
  ann = joined("ann")
  for child in [maya, theo] { _ = ann.send(Server.children.add(child)) }
  ann
}

fn read(family: TestClient, theater: Theater) -> FamilyGuide {
  family.send(Server.guides.one(theater.show_id, none))
}

test "a guide can only be read while it's published, and by someone who is signed in" {
  play(() => {
    (theater, bo) = (Theater(), joined("bo"))
    expect bo.send(Server.guides.list()).is_empty()
    expect read(bo, theater) fails e and e.kind is :not_found
    theater.publish()
    expect read(bo, theater).details.title == "The Storm"
    expect read(anonymous(), theater) fails e and e.kind is :signed_out
    theater.withdraw()
    expect read(bo, theater) fails e and e.kind is :not_found
  })
}

test "a family can't ask for the guide of another family's child" {
  play(() => {
    theater = Theater()
    theater.publish()
    mayas_id = joined("ann").send(Server.children.add(maya))
    expect joined("bo").send(Server.guides.one(theater.show_id, mayas_id)) fails e
      and e.message == "That child isn't saved in your account."
  })
}

test "a new or stronger effect marks the guide, through a restart, until it's published again" {
  play(() => {
    (theater, ann) = (Theater(), ann_with_children())
    theater.publish()
    published = read(ann, theater)
    expect published.caution is none

    theater.add_effect(effect("A tap", "20:00", "20:00", :bang, :mild))
    expect read(ann, theater).caution
      == Caution { reasons: [:effect_added], surprises_above_limits: 0 }
    theater.change_effect("A door slams", it => it.intensity = :strong)
    kill()
    start([])
    expect read(ann, theater).caution
      == Caution { reasons: [:effect_added, :effect_stronger], surprises_above_limits: 1 }
    expect read(ann, theater).plan == published.plan
    expect ann.send(Server.guides.list())[0].is_out_of_date

    theater.publish()
    expect read(ann, theater).caution is none
    expect read(ann, theater).plan.warnings[0].effects[0].what == "A door slams"
  })
}

test "if an effect is added while the guide is being published, it's never missed silently" {
  play(() => {
    (theater, ann) = (Theater(), ann_with_children())
    theater.publish()
    publishing = Server.publishing.publish(Seen.of(theater.review().proposal), "Again")
    adding = Server.cues.add_effect(theater.show_id, effect("A cannon", "20:00", "21:00"))
    simulate(only: [], () => {
      _ = tasks.map_index(2, i => {
        if i == 0 { theater.cleo.post_call(publishing) } else { theater.sam.post_call(adding) }
      })
    })

    expect read(ann, theater).caution?.surprises_above_limits == 1
  })
}
