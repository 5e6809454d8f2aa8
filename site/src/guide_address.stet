// The addresses of a guide's page and its seat, which guide_layout.stet serves. Their `child` is a
// Whose, so it may be "all".
import ../../share/child { Whose }

// Between these two, pass `whose` on as it came, even if it's none. Any other needs a new reply,
// and so a signal.
pub fn page(show_id: Str, whose: Whose? = none) -> Href {
  if whose is some(it) { "/shows/{show_id}?child={it}" } else { "/shows/{show_id}" }
}

pub fn seat(show_id: Str, whose: Whose?) -> Href {
  if whose is some(it) { "/shows/{show_id}/follow?child={it}" } else { "/shows/{show_id}/follow" }
}

// The script in index.html has to ask this before any Stet has loaded, so it has a copy of the
// rule. test/first_frames.mjs fails if the two disagree at one of its addresses.
pub fn is_seat(address: Str) -> Bool {
  path = address.cut('#').0.cut('?').0
  path.split('/').list().filter(part => not part.is_empty()) is ["shows", _, "follow"]
}

expect is_seat(seat("1", none)) and is_seat(seat("1", some(:together)))
expect is_seat("/shows//1/follow/#top") and not is_seat("/shows/1/follow/more")
expect not is_seat(page("1")) and not is_seat(page("follow", some(:child("/follow"))))
