import test_tabs { css }
import server/scenarios {
  becomes_true, checkpoint, kill, last_as_reply, PeerResponse, set_peer, start, wait,
}
import ./club { joined, lend, loan, loan_with_daughters, signed_in, stocked_library, told }
import ./holds
import ./loans
import ./main { play }
import ./repayments

with scenarios

test "a hold tells whoever has one of its plates, about their own plates only" {
  play(() => {
    ((keeper, ann), bo, cy) = (loan_with_daughters(), joined("bo"), joined("cy"))
    lend(keeper, cy, 3)
    keeper.send(Server.repayments.pass(4))
    bo.send(Server.loans.reserve(4))
    expect keeper.send(Server.holds.plan(4)).choices.map(it => it.holder_count) == [3, 2, 1]

    _ = keeper.send(Server.holds.place(2, "Green mold"))
    expect told(ann).size == 2 and told(ann)[1].starts_with("Hold 1 covers LC-0002, LC-0005.")
    expect told(bo).size == 1 and told(bo)[0].starts_with("Hold 1 covers LC-0004.")
    expect told(bo)[0].ends_with("Green mold")
    expect told(cy).is_empty() and told(keeper).is_empty()
  })
}

test "someone who has repaid is still warned, and is only cleared when the last hold is lifted" {
  play(() => {
    (keeper, ann) = loan_with_daughters()
    for number in [4, 5] { keeper.send(Server.repayments.pass(number)) }
    expect told(ann)[2] == "Your loan of LC-0002 is repaid. Thank you!"

    (wide, narrow) =
      (keeper.send(Server.holds.place(1, "Mold")), keeper.send(Server.holds.place(2, "Mites")))
    keeper.send(Server.holds.lift(wide, ""))
    keeper.send(Server.holds.lift(narrow, ""))
    expect told(ann)[3].starts_with("Hold 1 covers LC-0002.")
    expect told(ann)[5] == "Hold 1 has been lifted, but another hold still covers LC-0002."
    expect told(ann)[6] == "Hold 2 has been lifted, which clears LC-0002."
  })
}

test "a member is told when their reservation ends, unless they ended it" {
  play(() => {
    (keeper, ann) = (stocked_library(), joined("ann"))
    for canceler in [copy ann, copy keeper] {
      ann.send(Server.loans.reserve(3))
      canceler.send(Server.loans.cancel(loan(ann, 3)))
    }

    ann.send(Server.loans.reserve(4))
    wait(24h * 9)
    expect told(signed_in("ann")) == [
      "The keeper has canceled your reservation of LC-0003.",
      "LC-0004 wasn't collected in time, so your reservation has lapsed.",
    ]
  })
}

test "the header counts unread notices, and one that comes late isn't marked as read"
    with test_tabs {
  play(() => {
    (keeper, ann) = loan_with_daughters()
    keeper.send(Server.repayments.reject(4, "Wet spot"))
    (tab, unread) = (ann.open_tab("/notices"), css("nav [href='/notices'] .count"))
    expect tab.texts(unread) == ["1"] and tab.has_text(css(".notice"), "Wet spot")

    tab.set_network(:late_request(2s))
    tab.click("Mark all as read")
    _ = keeper.send(Server.holds.place(5, "Mold"))
    tab.set_network(:ok)
    wait(20s)
    expect tab.count(css(".notice")) == 2 and tab.count(css(".unread.urgent")) == 1
    expect tab.texts(unread) == ["1"]
    tab.click("Mark all as read")
    expect tab.count(unread) == 0
  })
}

test "a hold is mailed to the borrower, even if the relay is down and the server restarts" {
  play(() => {
    (keeper, ann, _) = (stocked_library(), joined("ann"), joined("bo"))
    lend(keeper, ann, 4)
    set_peer("smtp", :down)
    _ = keeper.send(Server.holds.place(2, "Green mold"))
    wait(1m)
    kill()
    set_peer("smtp", :ok)
    since = checkpoint()
    start([])

    expect becomes_true(20m, () => not since.outgoing_calls("MAIL ann@example.com").is_empty())
    letter = last_as_reply(since.outgoing_calls("MAIL ann@example.com"))
    expect letter.contains("Hold 1 covers LC-0004.")
      and letter.contains("https://app.example/notices")
    expect since.outgoing_calls("MAIL bo@example.com").is_empty()
  })
}

// Whether a hold's warning is mailed to Ann, if the relay behaves like this for a while first.
fn is_mailed_after(trouble: PeerResponse, lasting: Duration) -> Bool {
  keeper = stocked_library()
  lend(keeper, joined("ann"), 4)
  set_peer("smtp", trouble)
  _ = keeper.send(Server.holds.place(2, "Green mold"))
  wait(lasting)
  set_peer("smtp", :ok)
  since = checkpoint()
  wait(1h)
  letters = since.outgoing_calls("MAIL ann@example.com")
  not letters.is_empty() and last_as_reply(letters).contains("Hold 1 covers LC-0004.")
}

test "a hold is still mailed if the relay refuses it at first, as when its allowance is used up" {
  play(() => { expect is_mailed_after(:status(550), 1h) })
}

test "a hold is mailed once the relay is well, whatever ailed it for up to two weeks" {
  set_time_limit(5m)
  trouble = each(PeerResponse.status(451), :status(535), :status(552), :status(554), :down, :drop)
  play(() => { expect is_mailed_after(trouble, each(10m, 24h * 13)) })
}

test "a letter that has been refused for two weeks is given up" {
  play(() => { expect not is_mailed_after(:status(550), 24h * 15) })
}

test "a grower is warned about a daughter that was rejected, which they may still have" {
  play(() => {
    (keeper, ann) = loan_with_daughters()
    keeper.send(Server.repayments.reject(4, "Wet spot"))
    _ = keeper.send(Server.holds.place(4, "Bacteria"))
    expect told(ann)[1].starts_with("Hold 1 covers LC-0004.")
  })
}
