// An instructor's view of one sheet, with its suspects and the legs that are off the course.
import ../../src/comparison { Match }
import ../../src/results
import ../../src/reviews { Review }
import ./controls { BackLink }
import ./course_check { CourseNotice, CourseTable }
import ./decision_form { DecisionForm }
import ./finding_notice { FindingNotice }
import ./layout { Shell }
import ./plot { Legend, Plot }
import ./review_legs { ReviewedLegs, leg_ticks, leg_trial }
import ./sheet_parts { Closure, Logbook, StatusBadges, StrideLine, VersionTabs }
import ./version_file

view ReviewScreen(id: Text, student_id: Text) at "/exercises/{id}/sheets/{student_id}" in Shell {
  live review = await Server.reviews.one(id, student_id)

  fn download(at: Int) {
    version_file.download(
      @review.exercise.title,
      @review.student,
      @review.history.versions[at],
      suspects: @review.findings[at].suspects,
      off: off_legs(@review, at),
    )
  }

  <title>"{@review.student}, {@review.exercise.title}"</title>
  <BackLink href="/exercises/{id}">{@review.exercise.title}</BackLink>
  <header>
    <h1>{@review.student}</h1>
    <StatusBadges status={@review.history.status} is_late={@review.history.is_late}/>
    <NextWaiting exercise_id={id} other_than={student_id}/>
  </header>
  <VersionTabs history={@review.history} on.download={download(value)}>
    view panel(at) { <ReviewedVersion review={@review} at={at}/> }
  </VersionTabs>
  <Logbook history={@review.history} student={@review.student}/>
}

// Links to the sheet that has waited longest, so that an instructor can work through the pile.
view NextWaiting(exercise_id: Str, other_than: Str) {
  live everyone = Server.results.for_exercise(exercise_id)

  students = @everyone?.students else return
  waiting = students.filter(student => student.status is :waiting and student.id != other_than)

  if waiting.min_by(student => student.newest?.handed_in else Moment.epoch()) is some(next) {
    <a class="button" href="/exercises/{exercise_id}/sheets/{next.id}">"Next: {next.name}"</a>
  }
}

// Lays out a version's parts. The ticks, the leg that's being tried and the comment all last when
// `at` changes.
view ReviewedVersion(review: Review, at: Int) {
  live traverse = review.history.versions[at].traverse
  live finding = review.findings[at]
  live matched = match_of(review, at)
  live off = off_legs(review, at)
  live is_newest = at == review.history.versions.size - 1
  live ticks = leg_ticks(review.history)
  live trial = leg_trial(@traverse, @finding)

  <FindingNotice traverse={@traverse} finding={@finding} tolerance={review.basis.tolerance}/>
  if review.comparisons.get(at) is some(compared) { <CourseNotice comparison={compared}/> }
  <div class="workbench">
    <figure>
      <ReviewedPlot review={review} at={at} trial={@trial}/>
      <ReviewedLegend review={review} at={at} trial={@trial}/>
    </figure>
    <div class="stack">
      <Closure traverse={@traverse}/>
      <ReviewedLegs review={review} at={at} off={@off} ticks={@ticks} trial={@trial}/>
      <div class="row">
        <StrideLine history={review.history} at={at}/>
        <p class="muted end">"Press a gap to draw that leg reversed."</p>
      </div>
      if @matched is some(matched) and review.basis.course is some(course) {
        <CourseTable found={matched} course={course}>
          if @is_newest { <TickOffLegs off={@off} ticks={@ticks}/> }
        </CourseTable>
      }
      <StudentNote student={review.student} note={review.history.versions[at].note}/>

      // This is only hidden, so that a comment lasts while an earlier version is looked at.
      <div hidden={not @is_newest}>
        <DecisionForm review={review} ticked={@ticks.legs} on.decide={@ticks.tick_only([])}/>
      </div>
      if not @is_newest {
        <p class="muted">
          "This is an earlier version. Only the newest can be accepted or returned."
        </p>
      }
    </div>
  </div>
}

view ReviewedPlot(review: Review, at: Int, trial: leg_trial) {
  live traverse = review.history.versions[at].traverse

  <Plot
    stride={@traverse.stride}
    legs={@traverse.legs}
    marked={review.findings[at].suspects}
    alternative={trial.path}
    course={match_of(review, at)?.legs.map(leg => leg.measured) else []}
    off={off_legs(review, at)}
  />
}

view ReviewedLegend(review: Review, at: Int, trial: leg_trial) {
  <Legend
    marked={if review.findings[at].suspects.is_empty() { "" } else { "Suspect" }}
    alternative={trial.leg.map(leg => "With leg {leg + 1} reversed") else ""}
    has_course={match_of(review, at) is not none}
    has_off={not off_legs(review, at).is_empty()}
  />
}

view TickOffLegs(off: [Int], ticks: leg_ticks) {
  <button disabled={off.is_empty()} on.click={ticks.tick_only(off)}>"Tick the off legs"</button>
}

view StudentNote(student: Str, note: Str) {
  if not note.is_blank() { <p class="remarks">"{student} notes: " <i>{note}</i></p> }
}

// This is none if there's no course, or the version has another number of legs.
fn match_of(review: Review, at: Int) -> Match? {
  if review.comparisons.get(at) is some(:matched(found)) { found } else { none }
}

fn off_legs(review: Review, at: Int) -> List<Int> { match_of(review, at)?.off_legs else [] }
