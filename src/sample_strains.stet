// The starting collection. The species are real, and the strains and their stories are made up.
import ../share/plate { Remark }
import ../share/strain { Strain }

// `parents` gives the family's shape. Its first item is the parent of plate 1, counting from the
// original, which is plate 0.
pub data Sample { strain: Strain, provenance: Remark, parents: List<Int> }

pub const samples: List<Sample> = [
  Sample {
    strain: Strain {
      name: "Harbor Blue",
      species: "Oyster",
      latin_name: "Pleurotus ostreatus",
      fruits_from: 10,
      fruits_to: 18,
      substrate: "Straw, hardwood sawdust",
      notes: "Fast and forgiving, so a good first culture. The caps are bluest in the cold. Give it plenty of fresh air.",
      habit: :shelf,
      tint: :slate,
    },
    provenance: "Cloned from a fallen poplar by the harbor path.",
    parents: [0, 0, 1, 1, 2, 3, 3, 5],
  },
  Sample {
    strain: Strain {
      name: "Mill Lane Pearl",
      species: "Oyster",
      latin_name: "Pleurotus ostreatus",
      fruits_from: 15,
      fruits_to: 23,
      substrate: "Straw, coffee grounds",
      notes: "Fruits in a kitchen for most of the year, in heavy, pale clusters.",
      habit: :shelf,
      tint: :cream,
    },
    provenance: "Cloned from a market punnet.",
    parents: [0, 0, 1],
  },
  Sample {
    strain: Strain {
      name: "Flamingo",
      species: "Pink oyster",
      latin_name: "Pleurotus djamor",
      fruits_from: 20,
      fruits_to: 30,
      substrate: "Straw, sugarcane mulch",
      notes: "Tropical and very quick. Never refrigerate the plate, since the cold kills it.",
      habit: :shelf,
      tint: :pink,
    },
    provenance: "A gift from the botanic garden.",
    parents: [0, 1, 1, 2],
  },
  Sample {
    strain: Strain {
      name: "Cold Frame Donko",
      species: "Shiitake",
      latin_name: "Lentinula edodes",
      fruits_from: 7,
      fruits_to: 16,
      substrate: "Oak logs, hardwood sawdust",
      notes: "Thick, cracked caps in spring and fall. Let a block brown fully, then soak it overnight in cold water.",
      habit: :cap,
      tint: :brown,
    },
    provenance: "From the club's first oak log.",
    parents: [0, 0, 2, 2, 3],
  },
  Sample {
    strain: Strain {
      name: "Long Summer",
      species: "Shiitake",
      latin_name: "Lentinula edodes",
      fruits_from: 16,
      fruits_to: 26,
      substrate: "Hardwood sawdust with bran",
      notes: "Thinner caps than the Donko, but it keeps flushing through warm weather.",
      habit: :cap,
      tint: :amber,
    },
    provenance: "Traded at the regional spawn swap.",
    parents: [0, 0],
  },
  Sample {
    strain: Strain {
      name: "Beech Hanger",
      species: "Lion's mane",
      latin_name: "Hericium erinaceus",
      fruits_from: 16,
      fruits_to: 22,
      substrate: "Hardwood sawdust with soy hulls",
      notes: "The mycelium is wispy and often fruits on the plate, so transfer it early.",
      habit: :spines,
      tint: :cream,
    },
    provenance: "Cloned from a cultivated block.",
    parents: [0, 0, 1, 2, 2],
  },
  Sample {
    strain: Strain {
      name: "Stout Porter",
      species: "King trumpet",
      latin_name: "Pleurotus eryngii",
      fruits_from: 12,
      fruits_to: 18,
      substrate: "Hardwood sawdust with bran",
      notes: "Fruit it from the top of the bag, and thin the pins to three or four for thick stems.",
      habit: :trumpet,
      tint: :brown,
    },
    provenance: "Bought as a slant from a spawn laboratory.",
    parents: [0, 0, 1],
  },
  Sample {
    strain: Strain {
      name: "Copper Penny",
      species: "Chestnut",
      latin_name: "Pholiota adiposa",
      fruits_from: 13,
      fruits_to: 19,
      substrate: "Hardwood sawdust with bran",
      notes: "Slow to pin, and then generous. It stays crunchy when it's cooked.",
      habit: :cluster,
      tint: :amber,
    },
    provenance: "Traded at the regional spawn swap.",
    parents: [0, 1, 1],
  },
  Sample {
    strain: Strain {
      name: "First Frost",
      species: "Enoki",
      latin_name: "Flammulina filiformis",
      fruits_from: 5,
      fruits_to: 13,
      substrate: "Hardwood sawdust",
      notes: "Suits an unheated shed in winter. Put a collar on the jar for long stems.",
      habit: :cluster,
      tint: :golden,
    },
    provenance: "Cloned from a market bunch.",
    parents: [0, 0],
  },
  Sample {
    strain: Strain {
      name: "Old Oak Hen",
      species: "Maitake",
      latin_name: "Grifola frondosa",
      fruits_from: 13,
      fruits_to: 18,
      substrate: "Oak sawdust",
      notes: "For patient growers. It needs two months to colonize, and steady humidity.",
      habit: :rosette,
      tint: :brown,
    },
    provenance: "Cloned from the foot of the churchyard oak.",
    parents: [],
  },
  Sample {
    strain: Strain {
      name: "Garden Giant",
      species: "Wine cap",
      latin_name: "Stropharia rugosoannulata",
      fruits_from: 15,
      fruits_to: 24,
      substrate: "Wood chips, outdoors",
      notes: "Grow it out on cardboard or straw, and tuck it under a mulched path.",
      habit: :cap,
      tint: :pink,
    },
    provenance: "From the allotments' chip pile.",
    parents: [0, 0, 1],
  },
]
