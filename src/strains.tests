import random
import test_tabs { css }
import server/scenarios
import ./club { joined, manes, oyster, saved_strain, signed_in }
import ./main { play }
import ./catalog
import ./samples

with scenarios

test "the keeper adds a strain, is stopped at a backwards range, and corrects it" with test_tabs {
  play(() => {
    tab = signed_in("admin").open_tab("/")
    tab.click("Add a strain")
    tab.type("Strain name", "Harbor Blue")
    tab.type("Species", "Oyster")
    tab.type("Fruits from (°C)", "18")
    tab.type("Fruits up to (°C)", "10")
    tab.click("Add to the catalog")
    expect tab.has_text(css("form"), "has to go from cooler to warmer")
    tab.type("Fruits up to (°C)", "24")
    tab.click("Add to the catalog")
    expect tab.address() == "/strains/1" and tab.has_text(css(".facts"), "18–24 °C")

    tab.click("Edit")
    tab.type("Grows on", "Straw")
    tab.click("Save")
    expect tab.has_text(css(".facts"), "Straw")
  })
}

test "a species keeps one spelling, and a strain has one entry" {
  play(() => {
    keeper = signed_in("admin")
    _ = keeper.send(Server.strains.add(oyster))
    expect keeper.send(Server.strains.add(Strain { ..oyster, name: "harbor blue " })) fails e
      and e.message == "The catalog already has that strain."
    id = keeper.send(Server.strains.add(Strain { ..oyster, name: "Pearl", species: "OYSTER " }))
    expect keeper.send(Server.catalog.strain(id)).strain.species == "Oyster"
  })
}

test "the keeper can correct the spelling of a species that two strains share" {
  play(() => {
    (keeper, misspelled) = (signed_in("admin"), Strain { ..oyster, species: "oYster" })
    for name in ["Harbor Blue", "Pearl"] {
      _ = keeper.send(Server.strains.add(Strain { ..misspelled, name }))
    }

    _ = keeper.send(Server.strains.update(1, Edit.of(misspelled, oyster)))
    expect keeper.send(Server.catalog.list()).map(it => it.strain.species) == ["Oyster", "Oyster"]
  })
}

test "a curly apostrophe or a doubled space makes no new strain or species" with test_tabs {
  play(() => {
    keeper = signed_in("admin")
    keeper.send(Server.samples.load())
    for (name, species) in [("Beech Hanger", "Lion’s mane"), ("Beech  Hanger", "Lion's mane")] {
      expect keeper.send(Server.strains.add(Strain { ..oyster, name, species })) fails e
        and e.message == "The catalog already has that strain."
    }

    typed = Strain { ..oyster, name: "Oak Ridge", species: "lion’s mane" }
    id = keeper.send(Server.strains.add(typed))
    added = saved_strain(keeper, id)
    expect added.species == "Lion's mane"
    expect manes(keeper) == ["Lion's mane: Beech Hanger, Oak Ridge"]

    _ = keeper.send(Server.strains.update(id, Edit.of(added, Strain {
      ..added,
      species: "Lion’s mane",
    })))

    expect [6, id].all(it => saved_strain(keeper, it).species == "Lion’s mane")
    _ = keeper.send(Server.strains.add(Strain { ..typed, species: "Lions mane" }))
    expect manes(keeper) == ["Lion’s mane: Beech Hanger, Oak Ridge", "Lions mane: Oak Ridge"]
  })
}

const spellings: List<Text> = ["Oyster", "oyster", "OYSTER ", "Shiitake", "shiitake"]

type Spelling = Int where 0 <= it < 5

fn species_key(species: Str) -> Text { species.trim().lower_ascii() }

test "an edit that's accepted always shows, and a species is left with one spelling" (
  first: Spelling,
  second: Spelling,
  third: Spelling,
  typed: Spelling,
) {
  play(() => {
    keeper = signed_in("admin")
    for index, spelling in [first, second, third] {
      _ = keeper.send(Server.strains.add(Strain {
        ..oyster,
        name: "No. {index}",
        species: spellings[spelling],
      }))
    }

    before = keeper.send(Server.catalog.list()).map(it => it.strain)
    edited = Strain { ..before[0], species: spellings[typed] }
    _ = keeper.send(Server.strains.update(1, Edit.of(before[0], edited)))
    after = keeper.send(Server.catalog.list()).map(it => it.strain)

    expect (after[0] == before[0]) == (edited == before[0])
    expect after.map(it => species_key(it.species))
      == [edited, before[1], before[2]].map(it => species_key(it.species))
    expect Set.of(after.map(it => it.species)).size
      == Set.of(after.map(it => species_key(it.species))).size
  })
}

// A reader tells each of these from the others, however it's typed.
const distinct_names: List<Text> = ["lion's mane", "lions mane", "lion'smane", "bear's head o' oak"]

const apostrophes: List<Text> = ["'", "‘", "’", "ʼ"]
const spaces: List<Text> = [" ", "  ", "\u{a0}", "\u{202f}", " \u{a0} "]

fn as_typed(name: Int, edit rng: random.Rng) -> Text {
  var typed = ""
  for c in "{distinct_names[name]}{" ".repeat(rng.below(2))}".chars {
    typed.add(match c {
      '\'' => apostrophes[rng.below(apostrophes.size)]
      ' ' => spaces[rng.below(spaces.size)]
      else => if rng.below(8) == 0 { "{c}".upper_ascii() } else { "{c}" }
    })
  }

  typed
}

test "however they're typed, the catalog has each strain once, and each species in one spelling" (
  seed: u64,
) {
  play(() => {
    keeper = signed_in("admin")
    var rng = random.new(seed), entered = List<(Int, Int)>()  // each strain's name and species
    for _ in 0..20 {
      meant = (rng.below(distinct_names.size), rng.below(distinct_names.size))
      typed = Strain {
        ..oyster,
        name: as_typed(meant.0, edit rng),
        species: as_typed(meant.1, edit rng),
      }

      at = if rng.below(2) == 0 { entered.size } else { rng.below(entered.size + 1) }
      reply = if at == entered.size {
        keeper.post_call(Server.strains.add(typed))
      } else {
        keeper.post_call(
          Server.strains.update(at + 1, Edit.of(saved_strain(keeper, at + 1), typed))
        )
      }

      is_taken = entered.find(meant) is some(other) and other != at
      expect if is_taken {
        reply.contains("already has that strain")
      } else {
        reply.status() == 200
      }

      if is_taken { continue }
      if at == entered.size { entered.push(meant) } else { entered[at] = meant }

      shown = keeper.send(Server.catalog.list()).map(it => it.strain)
      expect shown.size == entered.size and shown[at].name == typed.name
      for other, strain in shown {
        expect (strain.species == shown[at].species) == (entered[other].1 == meant.1)
      }
    }
  })
}

test "a member can't add or edit a strain, and a stale edit is refused" {
  play(() => {
    (keeper, ann) = (signed_in("admin"), joined("ann"))
    id = keeper.send(Server.strains.add(oyster))
    rename = Server.strains.update(id, Edit.of(oyster, Strain { ..oyster, name: "Pearl" }))
    expect ann.send(Server.strains.add(oyster)) fails e and e.kind is :forbidden
    expect ann.send(rename) fails e and e.kind is :forbidden

    _ = keeper.send(Server.strains.update(id, Edit.of(oyster, Strain { ..oyster, name: "Dove" })))
    expect keeper.send(rename) fails e and e.code == "changed_elsewhere"
  })
}
