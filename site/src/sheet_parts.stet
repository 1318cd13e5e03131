// The parts of a sheet that several screens show. Students see these, so none has a secret.
import avatar { Avatar }
import icons { Icon }
import locale
import widgets/tabs
import ../../share/traverse { Meters, Offset, Traverse }
import ../../src/exercise { Brief }
import ../../src/history { History }
import ../../src/sheet { Status }
import ./returns { Return }
import ./words

pub view Instructions(exercise: Brief) {
  if not exercise.instructions.is_blank() { <p class="remarks">{exercise.instructions}</p> }
}

// This is only there until the return is answered.
pub view ReturnNotice(history: History) {
  newest = history.versions.last() else return
  Return { legs, instructor, comment } = returns.of(newest) else return

  <div class="alert warning">
    <div>
      <strong>"{instructor} asks you to walk {words.legs(legs)} again."</strong>
      if not comment.is_blank() { <p class="remarks">{comment}</p> }
    </div>
  </div>
}

pub view StatusBadges(status: Status, is_late: Bool) {
  <span class="badges">
    <span
      class="badge"
      class.primary={status is :waiting}
      class.warning={status is :returned}
      class.success={status is :accepted}
    >
      {words.status(status)}
    </span>
    if is_late { <span class="badge">{words.late}</span> }
  </span>
}

pub view Closure(traverse: Traverse) {
  <dl class="stats">
    <Gap size={traverse.gap()} end={traverse.end()}/>
    <div><dt>"Loop length"</dt><dd>{words.meters(traverse.length())}</dd></div>
    <div><dt>"Closure error"</dt><dd>"{traverse.gap_percent()}%"</dd></div>
  </dl>
}

// `end` is where the loop ends. A gap that's too small to measure has no direction.
pub view Gap(size: Meters, end: Offset) {
  <div>
    <dt>"Gap"</dt>
    <dd>
      {words.meters(size)}
      if size > 0.00 {
        " " <small class="toward">"toward {end.bearing_back()}"</small>
      }
    </dd>
  </div>
}

pub view StrideLine(history: History, at: Int) {
  live stride = history.versions[at].traverse.stride

  <p class="muted">
    "Stride: "
    if history.versions.get(at - 1)?.traverse.stride is some(was) and was != @stride {
      <del>{words.meters(was)}</del>" "
    }
    "{words.meters(@stride)} per pace"
  </p>
}

// Shows the newest version until another is chosen. `panel` and `on.download` are given the
// position of the one on show.
pub view VersionTabs(history: History, on.download: Int, panel: view(Int)) {
  var older: Int? = none
  live newest = history.versions.size - 1
  live shown = @older else @newest

  <div class="row version-bar">
    <tabs.Tabs
      id="versions"
      aria-label="Versions"
      class.many={history.versions.size > 6}
      items={history.versions.map(version => version.number - 1)}
      selected={@shown}
      on.select={@older = if value == @newest { none } else { value }}
    >
      view label(at) { <span><span class="word">"Version "</span>"{at + 1}"</span> }
    </tabs.Tabs>
    <button class="end" on.click={on.download(@shown)}>
      <Icon name={icons.download}/>"Download"
    </button>
  </div>
  <tabs.Panel id="versions" class="stack">panel(@shown)</tabs.Panel>
}

// Every version and decision, in the order that they came.
pub view Logbook(history: History, student: Str) {
  <section>
    <h2>"History"</h2>
    <ol class="list logbook">
      for version in history.versions {
        <LogEntry who={student} at={version.handed_in} remarks={version.note}>
          "handed in version {version.number}"
        </LogEntry>
        for at, decision in version.decisions key at {
          <LogEntry who={decision.instructor} at={decision.made} remarks={decision.comment}>
            match decision.verdict {
              :accepted => "accepted version {version.number}"
              :returned(legs) => "returned {words.legs(legs)}"
            }
          </LogEntry>
        }
      }
    </ol>
  </section>
}

view LogEntry(who: Str, at: Moment, remarks: Str, children: view()) {
  <li>
    <Avatar name={who}/>
    <div>
      <p><strong>{who}</strong>" " children()</p>
      <small>{locale.date_time(at)}</small>
      if not remarks.is_blank() { <blockquote class="remarks">{remarks}</blockquote> }
    </div>
  </li>
}
