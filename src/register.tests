import test_tabs { css }
import server/scenarios
import ./accession
import ./club { batch, box, day, joined, loan_with_daughters, printed, stocked_library }
import ./holds
import ./loans
import ./main { play }
import ./repayments

with scenarios, test_tabs

test "a record has the plate's pedigree, and a tree of its close family" {
  play(() => {
    keeper = stocked_library()
    expect keeper.send(Server.accession.transfer(4, batch(2))) == [5, 6]
    expect keeper.send(Server.accession.transfer(6, batch(1))) == [7]

    tab = joined("ann").open_tab("/plates/4")
    expect tab.texts(css("h1")) == ["LC-0004"] and box(tab, "Strain") == "Harbor Blue"
    expect box(tab, "Transfers from original") == "2" and box(tab, "Descendants") == "3"
    expect box(tab, "Parent plate") == "LC-0002" and box(tab, "Original plate") == "LC-0001"
    expect not tab.is_visible("Discard") and not tab.is_visible("Make transfers")

    // Its aunt, plate 3, is only on the strain's tree.
    expect tab.texts(css(".dish .code")).map(it => Text(it[6..])) == ["1", "2", "4", "5", "6", "7"]
    expect tab.texts(css(".dish.marked .code")) == ["LC-0001", "LC-0002", "LC-0004"]

    tab.click(css(".dish[href='/plates/1'] .code"))
    expect box(tab, "Transfers from original") == "0" and box(tab, "Descendants") == "6"
    expect box(tab, "Keeper's remarks") == "Accessioned: Wild, on alder"
  })
}

test "the keeper makes transfers and discards the parent, and the register lists them all" {
  play(() => {
    tab = stocked_library().open_tab("/plates/3")
    tab.click("Make transfers from LC-0003")
    tab.click("Shelve them")
    expect tab.is_visible("Shelved LC-0005, LC-0006.") and box(tab, "Descendants") == "2"
    tab.click("Discard LC-0003")
    tab.type("Reason", "Dried out")
    tab.click("Discard it")
    expect tab.texts(css(".stamp b")).map(it => it.lower_ascii()) == ["accessioned", "discarded"]

    tab.click("Register")
    expect tab.texts(css("tbody td:nth-child(4)")) == ["2", "2", "2", "1", "1", "0"]
    tab.type(css("input[type=search]"), "0003")
    expect tab.texts(css("tbody .badge")) == ["Discarded"]
    tab.visit("/plates/99")
    expect tab.is_visible("There's no plate with that number.")
  })
}

test "a record's tree has its sisters, but not their daughters or another original" {
  play(() => {
    keeper = stocked_library()
    _ = keeper.send(Server.accession.add_original(1, :malt, day("2027-01-01"), ""))
    expect keeper.send(Server.register.record(3)).family.map(it => it.number) == [1, 2, 3]
    expect keeper.send(Server.register.record(5)).family.map(it => it.number) == [5]
  })
}

test "the register can be narrowed to the plates that are on hold" {
  play(() => {
    keeper = stocked_library()
    _ = keeper.send(Server.holds.place(2, "Mold"))
    tab = keeper.open_tab("/plates")
    tab.click(css("button", text: "Hold"))
    tab.click(css("[role=option], [role=menuitemcheckbox], label", showing: "On hold"))
    expect tab.texts(css("tbody .plate-code")) == ["LC-0004", "LC-0002"]
  })
}

test "the form that's printed to go with a daughter doesn't say who grew it" {
  play(() => {
    tab = loan_with_daughters().0.open_tab("/plates/4")
    expect box(tab, "Grown by") == "ann@example.com (ann)"
    tab.set_printing(true)
    expect not tab.screen().contains("ann@example.com")
  })
}

test "whoever prints a record, it's the one that an outsider would print" {
  set_time_limit(5m)
  play(() => {
    ((keeper, ann), bo, outsider) = (loan_with_daughters(), joined("bo"), joined("cy"))
    keeper.send(Server.repayments.pass(4))
    bo.send(Server.loans.reserve(4))

    // These have neither a borrower nor a grower, a borrower, both, and a grower.
    for number in [1, 2, 4, 5] {
      public = printed(outsider, number)
      expect public.contains("LC-000{number}")
      for insider in [copy keeper, copy ann, copy bo] { expect printed(insider, number) == public }
    }
  })
}
