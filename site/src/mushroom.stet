// A field-guide drawing of a strain, from its shape and its color.
import ../../share/strain { Habit, Tint }

pub view Mushroom(habit: Habit, tint: Tint) {
  <svg class="mushroom tint-{tint.name}" viewBox="0 0 100 100" aria-hidden="true">
    <circle class="backdrop" cx="50" cy="50" r="49"/>
    match habit {
      :cap => <CapAndStem/>
      :shelf => <Shelves/>
      :trumpet => <Trumpet/>
      :cluster => <Cluster/>
      :spines => <Spines/>
      :rosette => <Rosette/>
    }
    <path d="M24 83H76M33 87H47M54 87H66"/>
  </svg>
}

view CapAndStem() {
  <path class="stem" d="M44 50C45 62 43 72 40 83H56C54 72 54 62 56 50Z"/>
  <path class="stem" d="M19 48C28 59 72 59 81 48Z"/>
  <path class="fine" d="M28 50L36 54M38 50L43 55M50 50V56M62 50L57 55M72 50L64 54"/>
  <path class="cap" d="M17 47C17 15 83 15 83 47C70 52 30 52 17 47Z"/>
  <path class="flecks" d="M26 41C28 34 35 30 43 29"/>
}

view Shelves() {
  for place in [
    "translate(14 -8) scale(.8)",
    "translate(-2 26) scale(.68)",
    "translate(30 28) scale(.66)",
  ] {
    <g transform="{place}">
      <path class="stem" d="M16 44C36 52 44 64 44 83H55C55 64 64 52 84 44Z"/>
      <path
        class="fine"
        d="M30 48Q45 58 47 72M42 48Q48 60 49 74M58 48Q52 60 51 74M70 48Q55 58 53 72"
      />
      <path class="cap" d="M13 43C20 26 80 26 87 43C76 50 64 44 50 48C36 44 24 50 13 43Z"/>
    </g>
  }
}

view Trumpet() {
  <path class="stem" d="M59 56C64 64 58 76 62 83H73C76 74 70 64 77 56Z"/>
  <path class="cap" d="M55 55C58 48 78 48 81 55C72 58 64 58 55 55Z"/>
  <path class="stem" d="M26 30C40 42 28 64 33 83H57C62 64 50 42 64 30Z"/>
  <path class="fine" d="M34 33L38 45M42 34L43 47M49 34L48 47M56 33L52 45"/>
  <path class="cap" d="M20 29C26 16 64 16 70 29C56 35 34 35 20 29Z"/>
}

view Cluster() {
  places = [(50, 24), (33, 33), (67, 34), (23, 52), (77, 53), (43, 47), (59, 55)]

  for i, (x, y) in places key i {
    stem: Text = "M{x} {y}Q{x} 70 {50 + (x - 50) / 3} 82"
    <path class="stalk-edge" d="{stem}"/>
    <path class="stalk" d="{stem}"/>
    <path class="cap" d="M{x - 10} {y}c0 -13 20 -13 20 0c-6 3 -14 3 -20 0Z"/>
  }
}

view Spines() {
  <path class="stem" d="M41 64L39 83H61L59 64Z"/>
  <path
    class="cap"
    d="M19 54C12 34 30 17 46 21C66 12 88 32 81 54L79 66L74 60L71 73L66 65L61 77L56 68L50 79L45 68L39 77L35 65L29 73L26 60L21 66Z"
  />

  places = [
    (36, 29), (50, 27), (64, 30), (27, 42), (43, 41), (57, 42), (72, 43), (35, 53), (50, 55),
    (65, 54),
  ]

  for i, (x, y) in places key i {
    <path class="fine" d="M{x - 3} {y}q-1 4 0 7M{x} {y}v9M{x + 3} {y}q1 4 0 7"/>
  }
}

view Rosette() {
  <path class="stem" d="M30 60Q44 70 43 83H57Q56 70 70 60Z"/>

  places = [(50, 33), (35, 42), (65, 42), (50, 48), (27, 56), (73, 56), (41, 62), (59, 63)]

  for i, (x, y) in places key i {
    <path class="cap" d="M{x} {y + 7}L{x - 13} {y - 3}q2 -8 8 -7q5 -5 10 0q6 -1 8 7Z"/>
    <path class="flecks" d="M{x - 7} {y - 4}q7 -5 14 0"/>
  }
}
