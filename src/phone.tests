// The screens on a phone, as Chromium lays them out.
import test_tabs { css }
import server/scenarios
import ../share/strain { Strain }
import ./club { add_strain, batch, lend, oyster, signed_in }
import ./holds
import ./reports
import ./repayments
import ./waiting
import ./main { play }
import ./samples
import ./strains

with scenarios, test_tabs

// Each is 80 characters long, and the second has nowhere to break.
const long_names: List<Text> = ["Wide Meadow Wonder, ".repeat(4), "W".repeat(80)]

test "a strain's name, its species and the keeper's buttons all show on a phone" {
  set_time_limit(2m)
  play(() => {
    keeper = signed_in("admin")
    keeper.send(Server.samples.load())
    added = long_names.map(name => keeper.send(Server.strains.add(Strain {
      ..oyster,
      name,
      species: name,
    })))

    tab = keeper.open_tab("/")
    for id in [1] + added {
      for width in [768, 520, 390, 320] {
        tab.resize(width, 800)
        tab.visit("/strains/{id}")
        boxes =
          [css("h1"), css("hgroup p"), "Edit", "Add an original"].map(it => tab.bounding_box(it))
        for index, box in boxes {
          expect box.x >= 0.0 and box.x + box.width <= F64(width)
          expect not boxes[..index].any(other => other.overlaps(box))
        }

        expect not tab.overflows_horizontally(css("html, hgroup, h1, hgroup p"))
      }
    }
  })
}

// Text that's wider than its box runs under whatever is beside it, or off the screen.
test "on every screen that shows a strain's name, the text stays in its box on a phone" {
  set_time_limit(2m)
  name = each(long_names[0], long_names[1])
  play(() => {
    keeper = signed_in("admin")
    _ = add_strain(keeper, name)
    keeper.send(Server.waiting.join(keeper.send(Server.strains.add(Strain {
      ..oyster,
      name,
      species: name,
    }))))

    lend(keeper, keeper, 2)
    _ = keeper.send(Server.repayments.register(2, batch(2)))
    keeper.send(Server.reports.send(2, "Green"))
    _ = keeper.send(Server.holds.place(4, "Mold"))

    tab = keeper.open_tab("/")
    tab.resize(320, 800)
    var spilled = List<Text>()
    for address in [
      "/", "/strains/1", "/strains/1/edit", "/plates", "/plates/2", "/plates/2/hold", "/holds/1",
      "/bench", "/desk",
    ] {
      tab.visit(address)
      if tab.overflows_horizontally(css("html, main :is(hgroup, h1, h2, p, dd)")) {
        spilled.push(address)
      }
    }

    expect spilled == []
  })
}
