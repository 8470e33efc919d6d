import test_tabs { BrowserTab, css }
import server/scenarios { becomes_true, wait }
import ./club {
  add_strain, batch, box, joined, joined_as, lend, loan_with_daughters, signed_in, status_of,
  stocked_library,
}
import ./holds
import ./loans
import ./main { play }
import ./repayments
import ./reports
import ./waiting

with scenarios, test_tabs

fn figures(tab: BrowserTab) -> List<Text> { tab.texts(css(".stats dd")) }

test "the keeper hands a plate over, and isn't offered one that's held" {
  play(() => {
    (keeper, ann, bo) = (stocked_library(), joined("ann"), joined("bo"))
    ann.send(Server.loans.reserve(3))
    bo.send(Server.loans.reserve(4))
    _ = keeper.send(Server.holds.place(4, "Mold"))
    tab = keeper.open_tab("/desk")
    expect figures(tab) == ["3", "0", "0", "1"]
    expect tab.has_text(css("li", showing: "For bo"), "on hold")
      and not tab.is_visible("Hand over LC-0004")

    tab.click("Hand over LC-0003")
    tab.click("Lend it")
    expect tab.has_text(css("tr", showing: "ann"), "Due Mar 29, 2027")
    expect figures(tab) == ["2", "1", "0", "1"]
    tab.click("Extend LC-0003")
    expect tab.has_text(css("tr", showing: "ann"), "Due Apr 12, 2027")
    expect ann.open_tab("/desk").count(css(".stats")) == 0
  })
}

test "the keeper inspects two daughters" {
  play(() => {
    (keeper, ann) = loan_with_daughters()
    tab = keeper.open_tab("/desk")
    expect tab.count(css("li"), showing: "Grown by ann") == 2
    tab.click("Pass LC-0004")
    tab.click("Reject LC-0005")
    tab.type("Reason", "Wet spot")
    tab.click("Reject it")
    expect tab.is_visible("No daughters are waiting.") and tab.is_visible("1 of 2 repaid")
    expect status_of(ann, 4) is :shelved and status_of(ann, 5) is :rejected
  })
}

test "a loan shows as overdue after its day, and the keeper writes it off" {
  play(() => {
    lend(stocked_library(), joined("ann"), 3)
    wait(24h * 29 - 1h)
    tab = signed_in("admin").open_tab("/desk")
    expect figures(tab) == ["3", "1", "0", "0"]
    tab.close()
    wait(2h)

    later = signed_in("admin").open_tab("/desk")
    expect figures(later) == ["3", "1", "1", "0"] and later.is_visible("Overdue since Mar 29, 2027")
    later.click("Write off LC-0003")
    later.type("Reason", "Stalled")
    later.click("Forgive the debt")
    expect figures(later) == ["3", "0", "0", "0"]
  })
}

test "a record names its borrower and its grower only to them and the keeper" {
  play(() => {
    ((keeper, ann), bo) = (loan_with_daughters(), joined("bo"))
    for (viewer, name) in [
      (keeper, "ann@example.com (ann)"),
      (ann, "You"),
      (bo, "Known to the keeper"),
    ] {
      tab = viewer.open_tab("/plates/2")
      expect box(tab, "Borrower") == name and box(tab, "Grown by") == "The library"
      tab.visit("/plates/4")
      expect box(tab, "Borrower") == "None" and box(tab, "Grown by") == name
    }
  })
}

test "a strain is running low once it has nothing to lend" {
  play(() => {
    keeper = stocked_library()
    (tab, tray) = (keeper.open_tab("/desk"), css("[aria-label='Running low']"))
    _ = keeper.send(Server.holds.place(2, "Mold"))
    tab.reload()
    expect tab.has_text(tray, "Every strain has a plate to lend.")
    joined("ann").send(Server.loans.reserve(3))
    expect becomes_true(15s, () => tab.has_text(tray, "2 clean plates"))
  })
}

test "the keeper can tell a stranger from the member whose name they've taken" {
  play(() => {
    (keeper, ann, stranger) = (stocked_library(), joined_as("ann", "Ann"), joined_as("zed", "Ann"))
    ann.send(Server.loans.reserve(3))
    stranger.send(Server.loans.reserve(4))
    tab = keeper.open_tab("/desk")
    expect tab.has_text(css("li", showing: "LC-0003"), "ann@example.com")
    tab.click("Hand over LC-0004")
    expect tab.has_text(css("dialog"), "zed@example.com")
  })
}

test "wherever the keeper is shown a member, it's with their address" {
  play(() => {
    (keeper, name) = (stocked_library(), each("Namesake", "You"))
    (grower, collector) = (joined_as("a", name), joined_as("b", name))
    (reporter, waiter) = (joined_as("c", name), joined_as("d", name))
    lend(keeper, grower, 3)
    expect grower.send(Server.repayments.register(3, batch(1))) == [5]
    collector.send(Server.loans.reserve(4))
    reporter.send(Server.reports.send(2, "Green"))
    waiter.send(Server.waiting.join(add_strain(keeper, "Rare", daughters: 0)))

    tab = keeper.open_tab("/desk")
    for (address, part, who) in [
      ("/desk", "tbody", "a"),
      ("/desk", "[aria-label='To inspect']", "a"),
      ("/desk", "[aria-label='To hand over']", "b"),
      ("/desk", "[aria-label='Reports']", "c"),
      ("/desk", "[aria-label='Running low']", "d"),
      ("/plates/2/hold", "blockquote", "c"),
      ("/plates/4", "[aria-label='Borrower']", "b"),
      ("/plates/5", "[aria-label='Grown by']", "a"),
    ] {
      tab.visit(address)
      expect tab.has_text(css(part), "{who}@example.com ({name})")
    }
  })
}
