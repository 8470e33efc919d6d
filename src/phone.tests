// The screens on a phone, as Chromium lays them out.
import test_tabs { BrowserTab, css }
import server/scenarios
import ../share/strain { Strain }
import ./account { signed_in }
import ./main { play }
import ./samples
import ./strains { oyster }

with scenarios, test_tabs

// Each is 80 characters long, and the second has nowhere to break.
const long_names: List<Text> = ["Wide Meadow Wonder, ".repeat(4), "W".repeat(80)]

test "a strain's name, its species and the keeper's buttons all show on a phone" {
  set_time_limit(2m)
  play(() => {
    keeper = signed_in("admin")
    keeper.send(Server.samples.load())
    added = long_names.map(name => keeper.send(Server.strains.add(Strain {
      ..oyster,
      name,
      species: name,
    })))

    tab = keeper.open_tab("/")
    for id in [1] + added {
      for width in [390, 320] {
        tab.resize(width, 800)
        tab.visit("/strains/{id}")
        boxes =
          [css("h1"), css("hgroup p"), "Edit", "Add an original"].map(it => tab.bounding_box(it))
        for index, box in boxes {
          expect box.x >= 0.0 and box.x + box.width <= F64(width)
          expect not boxes[..index].any(other => other.overlaps(box))
        }

        expect not tab.overflows_horizontally(css("html, hgroup, h1, hgroup p"))
      }
    }
  })
}
