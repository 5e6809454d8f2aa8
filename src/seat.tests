// A family in their seat reads one step at a time, so that step has to hold all that they need.
import test_tabs { css }
import server/scenarios
import ./guides { open_guide }
import ./main { play }
import ./theater { Theater }

with scenarios
with test_tabs

test "the thunder stays on the screen when the family steps on before it has come" {
  play(() => {
    tab = open_guide(Theater())
    tab.click("Follow in your seat")
    tab.click("Next warning")
    tab.click("Next warning")

    // The cat has hidden by 14:40, and the thunder can't come until 15:00.
    expect tab.texts(css(".landmark h3")) == ["The cat hides"]
    expect tab.has_text(css(".step"), "Thunder")
  })
}
