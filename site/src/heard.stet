// What this phone has heard of each guide, on any screen or in any tab. The browser's Back and a
// hidden tab both show an earlier reply, and with no signal nothing would replace it.
import json { Json }
import storage
import tab
import ../../share/child { Whose }
import ../../src/guides { FamilyGuide, ListedGuide }

// From best to worst.
type News = sound | out_of_date | withdrawn

// It's about the guide that was published at that time.
data Heard { published_at: Moment, news: News }

News is Json
Heard is Json

fn Heard.new(guide: FamilyGuide) -> Heard {
  Heard {
    published_at: guide.published_at,
    news: if guide.caution is none { :sound } else { :out_of_date },
  }
}

fn Heard.overtakes(self, other: Heard) -> Bool {
  (@published_at, Int(@news)) > (other.published_at, Int(other.news))
}

// A guide to show. Only the server can say what has changed, and for whom, so it can be out of date
// though `guide` has no caution.
pub data CheckedGuide { guide: FamilyGuide, is_out_of_date: Bool }

// What may be shown of a reply.
fn corrected(reply: FamilyGuide, heard: Heard) -> CheckedGuide? {
  // News of an earlier publication changes nothing.
  claim (result is none) == (heard.news is :withdrawn and heard.published_at >= reply.published_at)
  claim if result is some(shown) {
    shown.is_out_of_date
      == (reply.caution is not none
        or heard.published_at > reply.published_at
        or (heard.published_at == reply.published_at and heard.news is :out_of_date))
  }

  claim if result is some(shown) { identical(shown.guide, reply) }

  is_overtaken = heard.overtakes(Heard(reply))
  if is_overtaken and heard.news is :withdrawn { return none }
  CheckedGuide { guide: reply, is_out_of_date: is_overtaken or reply.caution is not none }
}

// It isn't a slot, since the server couldn't then draw a guide's page.
var by_show = Map<Text, Heard>()

const prefix = "heard/"

live other_tabs = storage.watch(prefix, on.outside_change: load())

task begin { load() }

fn load() {
  for key in Storage.keys(:local) {
    show_id = key.strip_prefix(prefix) else continue
    text = Storage.get(:local, key) else continue
    @by_show[show_id] = json.try_decode<Heard>(text) else continue
  }
}

fn keep(show_id: Str, heard: Heard) {
  @by_show[show_id] = heard
  _ = Storage.set(:local, "{prefix}{show_id}", json.encode(heard))
}

// A screen's reply may be an old one, so it can't take back what has been heard.
fn hear(show_id: Str, heard: Heard) {
  if @by_show.get(show_id).map(it => heard.overtakes(it)) else true { keep(show_id, heard) }
}

fn hear_of_latest(show_id: Str, news: News) {
  latest = @by_show.get(show_id) else return
  hear(show_id, Heard { published_at: latest.published_at, news })
}

pub fn hear_list(listed: [ListedGuide]) {
  for show_id in @by_show.keys() {
    match listed.first_where(it => it.id == show_id) {
      some(it) => if it.is_out_of_date { hear_of_latest(show_id, :out_of_date) }
      none => hear_of_latest(show_id, :withdrawn)
    }
  }
}

// This is how bad news ends. Once a change is undone, a screen's new reply is just like an old one.
action ask_afresh(show_id: Text, whose: Whose?) {
  skip if running for show_id

  before = @by_show.get(show_id)
  answer = await Server.guides.if_published(show_id, whose) catch _ { return }

  // Anything that was heard meanwhile may be newer than this.
  if answer is some(fresh) and @by_show.get(show_id) == before { keep(show_id, Heard(fresh)) }
}

// Passes on what a reply says, and gives the guide to show. A reply is none while it's withdrawn.
pub helper checked(show_id: Text, whose: Whose?, reply: FamilyGuide?) {
  pub live shown: CheckedGuide? = match reply {
    some(sent) => corrected(sent, @by_show.get(show_id) else Heard(sent))
    none => none
  }

  live is_in_doubt =
    reply is some(sent) and @by_show.get(show_id) is some(heard) and heard.overtakes(Heard(sent))

  task pass_on {
    restart on reply

    if reply is some(sent) {
      hear(show_id, Heard(sent))
    } else {
      hear_of_latest(show_id, :withdrawn)
    }
  }

  task settle {
    run while @is_in_doubt and tab.visible

    loop {
      ask_afresh(show_id, whose)
      await sleep(5s)
    }
  }
}
