// A family that has read a guide is told when it's published again with changes.
import test_tabs { BrowserTab, css, open_tab, wait }
import server/scenarios { TestClient }
import ./account { joined, sign_in_by_form }
import ./main { play }
import ./theater { Theater, effect }

with scenarios
with test_tabs

fn is_told(tab: BrowserTab) -> Bool { tab.is_visible("Updated since you read it") }

fn open_page(family: TestClient, theater: Theater) -> BrowserTab {
  family.open_tab("/shows/{theater.show_id}")
}

fn add_gunshot(theater: Theater) { theater.add_effect(effect("A gunshot", "20:00", "21:00")) }

test "a family that has read a guide is told of a new edition, until they say they've read it" {
  play(() => {
    (theater, ann, bo) = (Theater(), joined("ann"), joined("bo"))
    theater.publish()
    (page, anns_list, bos_list) = (open_page(ann, theater), ann.open_tab("/"), bo.open_tab("/"))
    theater.publish()
    wait(2s)
    expect not is_told(page) and not is_told(anns_list) and not is_told(bos_list)

    add_gunshot(theater)
    theater.publish()
    wait(2s)
    expect is_told(page) and is_told(anns_list) and not is_told(bos_list)
    expect page.has_text(css(".updated"), "print it again")
    page.reload()
    phone = open_tab("/shows/{theater.show_id}", browser: "another phone")
    sign_in_by_form(phone, "ann", "a-password")
    expect is_told(page) and is_told(phone)
    expect not is_told(open_page(bo, theater))

    phone.click("I've read it")
    wait(2s)
    expect not is_told(phone) and not is_told(page) and not is_told(anns_list)
  })
}

test "a press that arrives after a third edition doesn't count for that one" {
  play(() => {
    theater = Theater()
    theater.publish()
    page = open_page(joined("ann"), theater)
    add_gunshot(theater)
    theater.publish()
    wait(2s)
    expect is_told(page)
    page.set_network(:late_request(1s))
    page.click("I've read it")
    theater.publish("The quiet room is closed.")
    wait(5s)
    expect is_told(page) and page.is_visible("From the theater: The quiet room is closed.")

    // It did count for the second.
    theater.publish()
    wait(2s)
    expect not is_told(page)
  })
}
