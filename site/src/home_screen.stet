// The shows that have a published guide.
import icons
import ./layout { Empty, Shell }

view HomeScreen() at "/" in Shell {
  <title>"Shows"</title>
  <h1>"What's on"</h1>
  <Empty icon={icons.ticket} title="No guides yet">
    <p>"Each show appears here once the theater has published its sensory guide."</p>
  </Empty>
}
