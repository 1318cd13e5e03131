// An instructor's view of one sheet, with its suspects and the legs that are off the course.
import extra/data_table
import ../../share/traverse { Leg }
import ../../src/comparison { Match }
import ../../src/results
import ../../src/reviews { Review }
import ../../src/suspects { Finding }
import ./course_check { CourseNotice, CourseTable, OffBadge }
import ./decision_form { DecisionForm }
import ./finding_notice { FindingNotice }
import ./layout { BackLink, Shell }
import ./leg_rows { LegCell, LegRow }
import ./plot { Legend, Plot }
import ./sheet_parts { Closure, Logbook, StatusBadges, StrideLine, VersionTabs }
import ./version_file
import ./words

view ReviewScreen(id: Text, student_id: Text) at "/exercises/{id}/sheets/{student_id}" in Shell {
  live review = await Server.reviews.one(id, student_id)

  fn download(at: Int) {
    version_file.download(
      @review.exercise.title,
      @review.student,
      @review.history.versions[at],
      suspects: @review.findings[at].suspects,
      off: if @review.comparisons.get(at) is some(:matched(found)) { found.off_legs } else { [] },
    )
  }

  <title>"{@review.student}, {@review.exercise.title}"</title>
  <BackLink href="/exercises/{id}">{@review.exercise.title}</BackLink>
  <header>
    <h1>{@review.student}</h1>
    <StatusBadges status={@review.history.status} is_late={@review.history.is_late}/>
    <NextWaiting exercise_id={id} other_than={student_id}/>
  </header>
  <VersionTabs history={@review.history} on.download={download(value)}>
    view panel(at) { <ReviewedVersion review={@review} at={at}/> }
  </VersionTabs>
  <Logbook history={@review.history} student={@review.student}/>
}

// Links to the sheet that has waited longest, so that an instructor can work through the pile.
view NextWaiting(exercise_id: Str, other_than: Str) {
  live everyone = Server.results.for_exercise(exercise_id)

  students = @everyone?.students else return
  waiting = students.filter(student => student.status is :waiting and student.id != other_than)

  if waiting.min_by(student => student.newest?.handed_in else Moment.epoch()) is some(next) {
    <a class="button" href="/exercises/{exercise_id}/sheets/{next.id}">"Next: {next.name}"</a>
  }
}

view ReviewedVersion(review: Review, at: Int) {
  live traverse = review.history.versions[at].traverse
  live finding = review.findings[at]
  live compared = review.comparisons.get(at)
  live matched: Match? = if @compared is some(:matched(found)) { found } else { none }
  live off: List<Int> = @matched?.off_legs else []
  live newest = review.findings.size - 1
  live is_newest = at == @newest
  live rows = leg_rows.of(review.history, at)
  live columns = leg_rows.columns()
    + [data_table.column("reversed", "Gap if reversed", numeric: true, has_data: false)]
  live earlier_table = data_table.table(@rows, row => row.id, @columns, leg_rows.all_on_one_page)

  // A table forgets the ticks of rows that leave it, so the newest version has one to itself.
  live newest_rows = leg_rows.of(review.history, @newest)
  live newest_table = data_table.table(
    @newest_rows,
    row => row.id,
    @columns,
    leg_rows.all_on_one_page,
    selectable: true,
  )

  // The best suspect is drawn reversed, unless the instructor is trying another leg.
  var chosen: Int? = none
  live tried: Int? = if @chosen is some(leg) and leg < @rows.size {
    leg
  } else {
    @finding.suspects.first()
  }

  live alternative: List<Leg> = if @tried is some(leg) {
    @traverse.with_reversed(leg).legs
  } else {
    []
  }

  fn choose(leg: Int) {
    @chosen = if @chosen == leg { none } else { leg }
  }

  fn tick_off_legs() {
    @newest_table.clear_selection()
    for leg in @off {
      @newest_table.toggle_row(@newest_rows[leg].id, extend: false)
    }
  }

  <FindingNotice traverse={@traverse} finding={@finding} tolerance={review.basis.tolerance}/>
  if @compared is some(compared) { <CourseNotice comparison={compared}/> }
  <div class="workbench">
    <figure>
      <Plot
        stride={@traverse.stride}
        legs={@traverse.legs}
        marked={@finding.suspects}
        alternative={@alternative}
        course={@matched?.legs.map(leg => leg.measured) else []}
        off={@off}
      />
      <Legend
        marked={if @finding.suspects.is_empty() { "" } else { "Suspect" }}
        alternative={@tried.map(leg => "With leg {leg + 1} reversed") else ""}
        has_course={@matched is not none}
        has_off={not @off.is_empty()}
      />
    </figure>
    <div class="stack">
      <Closure traverse={@traverse}/>
      if @is_newest {
        <LegsTable
          table={@newest_table}
          finding={@finding}
          off={@off}
          tried={@tried}
          on.try_leg={choose(value)}
        />
      } else {
        <LegsTable
          table={@earlier_table}
          finding={@finding}
          off={@off}
          tried={@tried}
          on.try_leg={choose(value)}
        />
      }
      <div class="row">
        <StrideLine history={review.history} at={at}/>
        <p class="muted end">"Press a gap to draw that leg reversed."</p>
      </div>
      if @matched is some(matched) and review.basis.course is some(course) {
        <CourseTable found={matched} course={course}>
          if @is_newest {
            <button disabled={@off.is_empty()} on.click={tick_off_legs()}>
              "Tick the off legs"
            </button>
          }
        </CourseTable>
      }
      note = review.history.versions[at].note
      if not note.is_blank() {
        <p class="remarks">"{review.student} notes: " <i>{note}</i></p>
      }

      // This is only hidden, so that a comment lasts while an earlier version is looked at.
      <div hidden={not @is_newest}>
        <DecisionForm
          review={review}
          ticked={@newest_table.selected_rows().map(row => row.position).sorted()}
          on.decide={@newest_table.clear_selection()}
        />
      </div>
      if not @is_newest {
        <p class="muted">
          "This is an earlier version. Only the newest can be accepted or returned."
        </p>
      }
    </div>
  </div>
}

view LegsTable(
  table: data_table.table<LegRow>,
  finding: Finding,
  off: [Int],
  tried: Int?,
  on.try_leg: Int,
) {
  <data_table.Table table={table} label="Legs" class="legs reviewed" cards={false}>
    view cell(row, field) {
      if field == "reversed" {
        <Reversal
          finding={finding}
          leg={row.position}
          aria-pressed={tried == row.position}
          on.click={on.try_leg(row.position)}
        />
      } else {
        <LegCell row={row} field={field}/>
        if field == "name" and off.has(row.position) { " " <OffBadge/> }
      }
    }
  </data_table.Table>
}

view Reversal(finding: Finding, leg: Int, ...button) {
  gap = finding.gaps_if_reversed.get(leg) else return
  if finding.suspects.has(leg) { <span class="badge warning suspect">"Suspect"</span>" " }
  <button class="small" aria-label="{words.meters(gap)}, draw leg {leg + 1} reversed" ...>
    {words.meters(gap)}
  </button>
}
