import test_tabs { css }
import server/scenarios { becomes_true, wait }
import ./club { joined, lend, status_of, stocked_library }
import ./holds
import ./loans
import ./main { play }

with scenarios, test_tabs

test "a member reserves a plate, finds it on their bench, and changes their mind" {
  play(() => {
    (_, ann) = (stocked_library(), joined("ann"))
    tab = ann.open_tab("/bench")
    expect tab.is_visible("You have 0 of 3 plates reserved or on loan.")
    tab.click("Browse the catalog")
    tab.click("Harbor Blue")
    tab.click("Reserve LC-0003")
    expect tab.address() == "/bench" and tab.texts(css(".deadline")) == ["Collect by Mar 8, 2027"]
    expect tab.is_visible("You have 1 of 3 plates reserved or on loan.")

    tab.visit("/strains/1")
    expect tab.has_text(css(".lending"), "already have a plate of this strain")
    expect not tab.is_visible("Reserve LC-0004")

    tab.visit("/bench")
    tab.click("Cancel the reservation of LC-0003")
    tab.click("Put it back")
    expect status_of(ann, 3) is :shelved and tab.is_visible("Browse the catalog")
  })
}

test "the catalog counts what can be lent, leaving out the held, the promised and the last" {
  play(() => {
    (keeper, ann, bo) = (stocked_library(), joined("ann"), joined("bo"))
    tab = bo.open_tab("/")
    shows = css(".strain-card .status")
    expect tab.texts(shows) == ["3 plates to lend"]
    ann.send(Server.loans.reserve(3))
    _ = keeper.send(Server.holds.place(4, "Mold"))
    expect becomes_true(15s, () => tab.texts(shows) == ["1 plate to lend"])
    lend(keeper, joined("cy"), 2)
    expect becomes_true(15s, () => tab.texts(shows) == ["None to lend"])
  })
}

test "a member who is a moment too late is told why" {
  play(() => {
    (_, ann, bo) = (stocked_library(), joined("ann"), joined("bo"))
    tab = bo.open_tab("/plates/3")
    tab.set_network(:late_request(2s))
    tab.click("Reserve LC-0003")
    ann.send(Server.loans.reserve(3))
    expect becomes_true(10s, () => tab.has_text(css("body"), "already promised to someone"))
    expect bo.send(Server.bench.mine()).loans.is_empty()
  })
}

test "a reservation whose reply is lost is made once, and shown as made" {
  play(() => {
    (_, ann) = (stocked_library(), joined("ann"))
    tab = ann.open_tab("/plates/3")
    tab.set_network(:lost_reply(1))
    tab.click("Reserve LC-0003")
    wait(45s)
    expect tab.address() == "/bench" and tab.count(css(".loan-card")) == 1
  })
}
