// Tells an instructor how a version compares with the measured course.
import fields
import locale
import extra/data_table
import ../../share/course { Course }
import ../../share/traverse { Percent }
import ../../src/comparison { Comparison, Match }
import ./leg_rows
import ./words

pub view CourseNotice(comparison: Comparison) {
  <div class="alert course-notice">
    <div>
      match comparison {
        :other_count(legs, course_legs) => {
          <p><strong>"This version isn't compared with the course."</strong></p>
          <p>"It has {legs} legs, and the course has {course_legs}."</p>
        }
        :matched(found) => {
          <p><strong>{headline(found.off_legs)}</strong></p>
          <p>
            "By its bearings, the loop started at station {found.route.start + 1} and went {found.route.direction.name}."
          </p>
          if found.suggests_declination {
            <p>"Every bearing is off the same way, so check the declination."</p>
          }
          if found.likely_stride is some(stride) {
            <p>
              "Every distance is off the same way, so check the stride. "
              "The course's length divided by the paces is {words.meters(stride)}."
            </p>
          }
        }
      }
    </div>
  </div>
}

fn headline(off: [Int]) -> Text {
  if off.is_empty() { return "Every leg matches the course." }
  "{words.capitalized(words.legs(off))} {if off.size == 1 { "is" } else { "are" }} off the course."
}

// An off leg has a color and a word of its own, since it needn't be a suspect.
pub view OffBadge() { <span class="badge off">"Off course"</span> }

data Row { position: Int, name: Text }

Row is fields.Fields

// `children` go beside the heading.
pub view CourseTable(found: Match, course: Course, children: view()) {
  live rows = List.filled_by(found.legs.size, at => Row { position: at, name: "Leg {at + 1}" })
  live columns = [
    data_table.column("name", "Leg", sortable: false),
    data_table.column("bearing", "Course bearing", numeric: true, has_data: false),
    data_table.column("turn", "Bearing difference", numeric: true, has_data: false),
    data_table.column("distance", "Course distance", numeric: true, has_data: false),
    data_table.column("stretch", "Distance difference", numeric: true, has_data: false),
  ]
  live table = data_table.table(@rows, row => row.name, @columns, leg_rows.all_on_one_page)

  <div class="row course-heading">
    <hgroup>
      <h2>"Against the course"</h2>
      <p>"The limits are {course.bearing_limit}° and {course.distance_limit}%."</p>
    </hgroup>
    children()
  </div>
  <data_table.Table table={@table} label="Against the course" class="legs compared" cards={false}>
    view cell(row, field) {
      leg = found.legs.get(row.position) else return
      match field {
        "name" => {
          <strong>{row.name}</strong>
          if found.off_legs.has(row.position) { " " <OffBadge/> }
        }
        "bearing" => "{leg.measured.bearing}"
        "turn" => <span class.over={leg.is_bearing_off}>
          "{signed(leg.bearing_difference.units)}°"
        </span>
        "distance" => <span class="distance">{words.meters(leg.measured.distance)}</span>
        else => <span class.over={leg.is_distance_off}>
          "{signed(leg.distance_difference.units)}%"
        </span>
      }
    }
  </data_table.Table>
}

fn signed(tenths: Int) -> Text {
  sign = if tenths > 0 { "+" } else if tenths < 0 { "−" } else { "" }
  "{sign}{locale.number(Percent.units(tenths.abs()), decimals: 1)}"
}
