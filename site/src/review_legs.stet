// The review's table of legs, in which an instructor ticks those to return and tries one reversed.
import extra/data_table { Column }
import ../../share/traverse { Leg, Traverse }
import ../../src/history { History }
import ../../src/reviews { Review }
import ../../src/suspects { Finding }
import ./course_check { OffBadge }
import ./leg_rows { LegCell, LegRow, all_on_one_page }
import ./words

// The ticked legs of the newest version. A table forgets the ticks of rows that leave it, so that
// version has one to itself.
pub helper leg_ticks(history: History) {
  live rows = leg_rows.of(history, history.versions.size - 1)

  pub live table =
    data_table.table(@rows, row => row.id, columns(), all_on_one_page, selectable: true)

  pub live legs: List<Int> = @table.selected_rows().map(row => row.position).sorted()

  pub fn tick_only(legs: [Int]) {
    @table.clear_selection()
    for leg in legs { @table.toggle_row(@rows[leg].id, extend: false) }
  }
}

// The leg that's drawn reversed. It's the best suspect, unless the instructor has chosen one that
// this version has.
pub helper leg_trial(traverse: Traverse, finding: Finding) {
  var chosen: Int? = none

  pub live leg: Int? = if @chosen is some(at) and at < traverse.legs.size {
    at
  } else {
    finding.suspects.first()
  }

  pub live path: List<Leg> = if @leg is some(at) { traverse.with_reversed(at).legs } else { [] }

  pub fn toggle(at: Int) {
    @chosen = if @chosen == at { none } else { at }
  }
}

pub view ReviewedLegs(review: Review, at: Int, off: [Int], ticks: leg_ticks, trial: leg_trial) {
  live rows = leg_rows.of(review.history, at)
  live earlier = data_table.table(@rows, row => row.id, columns(), all_on_one_page)

  // A table is a helper, which an expression can't choose.
  if at == review.history.versions.size - 1 {
    <LegsTable table={ticks.table} finding={review.findings[at]} off={off} trial={trial}/>
  } else {
    <LegsTable table={@earlier} finding={review.findings[at]} off={off} trial={trial}/>
  }
}

fn columns() -> List<Column> {
  leg_rows.columns()
    + [data_table.column("reversed", "Gap if reversed", numeric: true, has_data: false)]
}

view LegsTable(table: data_table.table<LegRow>, finding: Finding, off: [Int], trial: leg_trial) {
  <data_table.Table table={table} label="Legs" class="legs reviewed" cards={false}>
    view cell(row, field) {
      if field == "reversed" {
        <Reversal
          finding={finding}
          leg={row.position}
          aria-pressed={trial.leg == row.position}
          on.click={trial.toggle(row.position)}
        />
      } else {
        <LegCell row={row} field={field}/>
        if field == "name" and off.has(row.position) { " " <OffBadge/> }
      }
    }
  </data_table.Table>
}

view Reversal(finding: Finding, leg: Int, ...button) {
  gap = finding.gaps_if_reversed.get(leg) else return
  if finding.suspects.has(leg) { <span class="badge warning suspect">"Suspect"</span>" " }
  <button class="small" aria-label="{words.meters(gap)}, draw leg {leg + 1} reversed" ...>
    {words.meters(gap)}
  </button>
}
