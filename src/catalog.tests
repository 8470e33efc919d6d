import test_tabs { css, open_tab }
import server/scenarios { anonymous }
import ./club { joined, oyster, sign_in_by_form, signed_in, stocked_library }
import ./main { play }
import ./strains

test "a newcomer finds an empty catalog, and a visitor is refused" with scenarios, test_tabs {
  play(() => {
    tab = open_tab("/")
    expect tab.is_visible("Living Culture Lending Library")
    _ = joined("ann")
    sign_in_by_form(tab, "ann", "a-password")
    expect tab.is_visible("The library has no cultures yet.")
    expect anonymous().send(Server.catalog.list()) fails e and e.kind is :signed_out
  })
}

test "a member narrows the catalog by species, temperature and words" with scenarios, test_tabs {
  play(() => {
    keeper = signed_in("admin")
    for added in [
      Strain {
        name: "Donko",
        species: "Shiitake",
        fruits_from: 7,
        fruits_to: 12,
        substrate: "Oak",
      },
      Strain { name: "Summer White", species: "Oyster", fruits_from: 20, fruits_to: 28 },
      oyster,
    ] {
      _ = keeper.send(Server.strains.add(added))
    }

    (tab, names) = (joined("ann").open_tab("/"), css(".strain-card h2"))
    expect tab.texts(names) == ["Harbor Blue", "Summer White", "Donko"]
    expect tab.texts(css(".thermometer")) == ["10–18 °C", "20–28 °C", "7–12 °C"]
    expect not tab.is_visible("Add a strain")

    // Each end of a range counts.
    tab.type("Coolest", "18")
    tab.type("Warmest", "20")
    expect tab.texts(names) == ["Harbor Blue", "Summer White"] and tab.is_visible("2 of 3 strains")
    tab.type("Warmest", "19")
    expect tab.texts(names) == ["Harbor Blue"]
    tab.click(css("button", text: "Shiitake"))
    expect tab.is_visible("No strain fits all of that.")

    tab.click("Show every strain")
    tab.click(css("button", text: "Oyster"))
    expect tab.texts(names) == ["Harbor Blue", "Summer White"]
    tab.click("All species")
    tab.type("Search", "oak shii")
    expect tab.texts(names) == ["Donko"]
  })
}

test "a strain's screen lists its plates, and draws each in its generation"
    with scenarios, test_tabs {
  play(() => {
    tab = stocked_library().open_tab("/strains/1")
    tab.click("Add an original")
    tab.type("Medium", "water")
    tab.type("Date plated", "2027-02-14")
    tab.click("Accession it")

    expect tab.texts(css("tbody td:nth-child(2)")) == ["0", "1", "1", "2", "0"]
    expect tab.has_text(css("tr", showing: "LC-0005"), "Water agar")
    expect tab.texts(css(".generation")) == ["Original", "Transfer 1", "Transfer 2"]

    // Plate 4 is two columns along, in the top row, and a line comes to it from plate 2.
    expect tab.attribute(css("g:has(> [href='/plates/4'])"), "transform") == "translate(358 56)"
    expect tab.attribute(css("g:has(> [href='/plates/5'])"), "transform") == "translate(22 148)"
    expect tab.bounding_boxes(css(".dish .agar")).count(box => box.width > 20.0) == 5
    expect tab.count(css(".descent")) == 3 and tab.count(css("[d='M306 56h18V56h20']")) == 1
  })
}
