// A spreadsheet of one version's legs, and where each of them ends.
import browser
import csv
import ../../share/bearing { Degrees }
import ../../share/traverse { Meters }
import ../../src/history { ShownVersion }
import ./csv_file
import ./returns { returned_legs }

// A student's screen has no suspects or off legs to pass, so their file can't give any away.
pub fn download(
  title: Str,
  student: Str,
  version: ShownVersion,
  suspects: [Int] = [],
  off: [Int] = [],
) {
  claim never uses Server

  text = spreadsheet(rows(version, suspects, off))
  Files.download(File([text], "{title} - {student} - version {version.number}.csv"))
}

fn rows(version: ShownVersion, suspects: [Int], off: [Int]) -> List<List<Text>> {
  // Each leg has a row, in order, whose cells read back as the figures that were handed in.
  claim result.size == version.traverse.legs.size
  claim every at in 0..result.size {
    leg = version.traverse.legs[at]
    result[at].size == 7
      and result[at][0].to_int() == at + 1
      and Degrees.read(result[at][1])?.units == leg.bearing.azimuth
      and result[at][2].to_int() == leg.paces
      and Meters.read(result[at][3])?.units == leg.paces * version.traverse.stride.units
  }

  claim every at in 0..result.size {
    end = version.traverse.leg_ends()[at]
    Meters.read(result[at][4]) == end.east and Meters.read(result[at][5]) == end.north
  }

  (traverse, returned) = (version.traverse, returned_legs(version))
  ends = traverse.leg_ends()
  List.filled_by(traverse.legs.size, at => {
    leg = traverse.legs[at]
    [
      "{at + 1}",
      "{Degrees.units(leg.bearing.azimuth)}",
      "{leg.paces}",
      "{traverse.stride * leg.paces}",
      "{ends[at].east}",
      "{ends[at].north}",
      remarks(suspects.has(at), off.has(at), returned.has(at)),
    ]
  })
}

fn remarks(is_suspect: Bool, is_off: Bool, is_returned: Bool) -> Text {
  var found = List<Text>()
  if is_suspect { found.push("Suspect") }
  if is_off { found.push("Off course") }
  if is_returned { found.push("Returned") }
  found.join("; ")
}

const headings: List<Text> = [
  "Leg", "Bearing", "Paces", "Distance (m)", "East (m)", "North (m)", "Remarks",
]

// No cell has words that someone typed, so none can be a formula. `for_people` would quote every
// row that has a minus sign, and a spreadsheet may be set to read what's quoted as text.
fn spreadsheet(cells: [List<Text>]) -> Text {
  csv_file.text(csv.Writer.for_programs(','), headings, cells)
}
