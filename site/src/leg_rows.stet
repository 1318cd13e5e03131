// The rows and cells of a table of one version's legs.
import fields
import extra/data_table { Column, Query }
import ../../share/traverse { Leg, max_legs }
import ../../src/history { History }
import ./returns { returned_legs }
import ./words

// `was_bearing` and `was_paces` are the figures in the version before, if those were different.
// No other version's leg has the same `id`, since a position may not be the same leg there.
pub data LegRow {
  id: Text,
  position: Int,
  name: Text,
  bearing: Text,
  paces: Int,
  distance: Text,
  was_bearing: Text?,
  was_paces: Int?,
  is_returned: Bool,
}

pub LegRow is fields.Fields

pub fn of(history: History, version_at: Int) -> List<LegRow> {
  version = history.versions[version_at]
  returned = returned_legs(version)
  var rows = List<LegRow>()
  for at, leg in version.traverse.legs {
    was = earlier_leg(history, version_at, at) else leg
    rows.push(LegRow {
      id: "{version.number}-{at}",
      position: at,
      name: "Leg {at + 1}",
      bearing: "{leg.bearing}",
      paces: leg.paces,
      distance: words.meters(version.traverse.stride * leg.paces),
      was_bearing: if was.bearing == leg.bearing { none } else { "{was.bearing}" },
      was_paces: if was.paces == leg.paces { none } else { was.paces },
      is_returned: returned.has(at),
    })
  }

  rows
}

// Once a leg has been added or removed, a position no longer says which leg was which.
fn earlier_leg(history: History, version_at: Int, at: Int) -> Leg? {
  earlier = (try history.versions.get(version_at - 1)).traverse.legs
  if earlier.size == history.versions[version_at].traverse.legs.size { earlier[at] } else { none }
}

pub const all_on_one_page = Query { page_size: max_legs }

// A loop's legs only make sense in order, so none of these sorts.
pub fn columns() -> List<Column> {
  [
    data_table.column("name", "Leg", sortable: false),
    data_table.column("bearing", "Bearing", sortable: false, numeric: true),
    data_table.column("paces", "Paces", sortable: false),
    data_table.column("distance", "Distance", sortable: false, numeric: true),
  ]
}

pub view LegCell(row: LegRow, field: Str) {
  match field {
    "name" => {
      <strong>{row.name}</strong>
      if row.is_returned { " " <span class="badge warning">"Returned"</span> }
    }
    "bearing" => {
      if row.was_bearing is some(was) { <del class="muted">{was}</del>" " }
      {row.bearing}
    }
    "paces" => {
      if row.was_paces is some(was) { <del class="muted">"{was}"</del>" " }
      "{row.paces}"
    }
    else => "{row.distance}"
  }
}
