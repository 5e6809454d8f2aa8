// A guide's page and its seat. This layout draws them both from one reply, since a screen that
// awaited its own couldn't be opened with no signal. It's lazy so that their code comes together,
// and doesn't hold up the other screens.
import ../../share/child { Whose }
import ../../src/children
import ../../src/guides
import ./follow_screen { FollowScreen }
import ./guide_screen { GuideScreen, NoGuide }
import ./heard
import ./layout { Shell }

// Links here come from guide_address.stet. Two parameters take their names from the address:
// `child` is `whose` everywhere else, and `step` is the seat's position, which is kept there since
// a phone may reload the page while it's in a pocket.
lazy view GuideLayout(
  id: Text,
  child: Whose? = none,
  edit step: Size = 0,
  children: view(),
) at "/shows/{id}" in Shell {
  live reply = await Server.guides.if_published(id, child)
  live family = await Server.children.mine()
  live checked = heard.checked(id, child, @reply)

  if layout.is_in_seat {
    <FollowScreen id={id} whose={child} checked={@checked.shown} position={edit @step}/>
  } else if @checked.shown is some(shown) {
    <GuideScreen id={id} whose={child} checked={shown} family={@family}/>
  } else {
    <NoGuide/>
  }
  children()
}

view PageAddress(id: Text) at "/shows/{id}" in GuideLayout {}

view SeatAddress(id: Text) at "/shows/{id}/follow" in GuideLayout {}
