// A family of plates, drawn as a pedigree with a column for each number of transfers.
import extra/zoomable { Zoomable }
import ../../share/plate { code }
import ../../src/entries { Entry }
import ./parts { trouble }
import ./tree_layout { Link }

const column_width = 168
const row_height = 46.0
const heading_height = 56.0

// This leaves room for the zoom buttons.
const fewest_columns = 2

// `marked` are the plates to pick out, such as the line from an original to the plate in hand. With
// `warns`, they're about to go on hold.
pub view FamilyTree(
  plates: [Entry],
  marked: [Int] = [],
  current: Int? = none,
  warns: Bool = false,
) {
  live rows = tree_layout.rows(plates.map(it => Link { number: it.number, parent: it.parent }))
  live generations = (plates.map(it => it.transfers).max() else 0) + 1
  live width = max(@generations, fewest_columns) * column_width
  live height = y_of(@rows.values().max() else 0.0) + row_height + 20.0

  <figure class="family-tree" class.warns={warns} style.max-width="{@width * 8 / 7}px">
    <Zoomable label="Family tree">
      <svg viewBox="0 0 {@width} {@height}">
        for transfers in 0..@generations {
          <text class="generation" x="{x_of(transfers) - 14}" y="18">
            if transfers == 0 { "Original" } else { "Transfer {transfers}" }
          </text>
        }
        for plate in plates {
          parent = plate.parent else continue
          from = y_of(@rows.get(parent) else continue)
          to = y_of(@rows.get(plate.number) else continue)
          <path
            class="descent"
            class.marked={marked.has(plate.number) and marked.has(parent)}
            d="M{x_of(plate.transfers) - 52} {from}h18V{to}h20"
          />
        }
        for plate in plates {
          row = @rows.get(plate.number) else continue
          <Dish
            plate={plate}
            y={y_of(row)}
            is_marked={marked.has(plate.number)}
            is_current={current == plate.number}
          />
        }
      </svg>
    </Zoomable>
  </figure>
}

// The link has to be inside an SVG tag of this view's own, or it's made as HTML and isn't drawn.
view Dish(plate: Entry, y: F64, is_marked: Bool, is_current: Bool) {
  <g transform="translate({x_of(plate.transfers)} {y})">
    <a
      href="/plates/{plate.number}"
      class="dish is-{plate.status.name}"
      class.held={plate.reads_on_hold}
      class.condemned={plate.is_condemned}
      class.marked={is_marked}
      aria-current={if is_current { "true" }}
    >
      <rect x="-19" y="-19" width="135" height="38" rx="19"/>
      <circle class="agar" r="14"/>
      <circle class="colony" r="8"/>
      if plate.reads_on_hold { <path class="bar" d="M-10 10L10 -10"/> }
      if plate.is_condemned { <path class="bar" d="M-10 10L10 -10M-10 -10L10 10"/> }
      <text class="code" x="20" y="-2">{code(plate.number)}</text>
      <text class="caption" x="20" y="11">{trouble(plate) else plate.status.label}</text>
    </a>
  </g>
}

fn x_of(transfers: Int) -> Int { 22 + transfers * column_width }

fn y_of(row: F64) -> F64 { heading_height + row * row_height }
