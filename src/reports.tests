import test_tabs { css }
import server/scenarios { TestClient }
import ./club { id_of, joined, lend, stocked_library, told }
import ./desk
import ./holds
import ./loans
import ./main { play }

with scenarios

fn first_report(keeper: TestClient) -> Text { keeper.send(Server.desk.overview()).reports[0].id }

test "a member reports a plate, and the keeper holds its parent's whole line" with test_tabs {
  play(() => {
    (keeper, ann, bo) = (stocked_library(), joined("ann"), joined("bo"))
    lend(keeper, ann, 4)
    bo.send(Server.loans.reserve(2))
    bench = ann.open_tab("/bench")
    bench.click("Report contamination on LC-0004")
    bench.type("What did you see?", "Green at the cut")
    bench.click("Send the report")
    expect bench.is_visible("You've reported this")

    tab = keeper.open_tab("/desk")
    expect tab.texts(css("nav [href='/desk'] .count")) == ["1"]
    expect tab.has_text(css("li", showing: "For bo"), "This strain has an open report")
    tab.click("Trace LC-0004")
    expect tab.has_text(css("blockquote"), "Green at the cut") and tab.value("Reason") == ""
    tab.click(css("input[aria-label='LC-0002']"))
    expect tab.has_text(css(".alert"), "2 members will get a notice")
    tab.type("Reason", "Trichoderma")
    tab.click("Place the hold")
    expect tab.is_visible("No contamination has been reported.")
    expect told(ann)[0].starts_with("About LC-0004: Thank you. The keeper has placed hold 1")
    expect told(ann)[1].starts_with("Hold 1 covers LC-0004.")
    expect told(bo)[0].starts_with("Hold 1 covers LC-0002.")
  })
}

test "the keeper closes a report with a reply, and it can't be answered twice" with test_tabs {
  play(() => {
    (keeper, ann) = (stocked_library(), joined("ann"))
    ann.send(Server.reports.send(3, "Yellow drops"))
    (id, tab) = (first_report(keeper), keeper.open_tab("/desk"))
    tab.click("Close the report on LC-0003")
    tab.type("Your reply", "Those are harmless.")
    tab.click("Send the reply")
    expect told(ann) == ["About LC-0003: Those are harmless."]
    expect keeper.send(Server.holds.place(3, "Mold", id)) fails e
      and e.message.contains("already been answered")
    expect keeper.send(Server.desk.overview()).holds.is_empty()
  })
}

test "a report is sent once, and is only answered by the keeper, with a hold that covers it" {
  play(() => {
    (keeper, ann) = (stocked_library(), joined("ann"))
    ann.send(Server.reports.send(4, "Green"))
    expect ann.send(Server.reports.send(4, "Greener")) fails e
      and e.message.contains("already reported")
    expect ann.send(Server.reports.send(99, "Green")) fails e and e.kind is :not_found
    joined("bo").send(Server.reports.send(4, "Green too"))

    id = first_report(keeper)
    expect ann.send(Server.reports.close(id, "Never mind")) fails e and e.kind is :forbidden
    expect keeper.send(Server.holds.place(3, "Mold", id)) fails e
      and e.message.contains("wouldn't cover LC-0004")
    expect keeper.send(Server.desk.overview()).reports.map(it => it.reporter_id)
      == ["ann", "bo"].map(name => id_of(keeper, name))
  })
}
