// A sheet as it's sent to the page. Its student sees this, so it has nothing about suspects.
import ../share/traverse { Traverse }
import ./account
import ./sheet { Decision, Sheet, Status, Verdict }
import ./state { State }

pub data History { status: Status, is_late: Bool, revision: Int, versions: List<ShownVersion> }

pub data ShownVersion {
  key number: Int,
  traverse: Traverse,
  note: Text,
  handed_in: Moment,
  decisions: List<ShownDecision>,
}

pub data ShownDecision { verdict: Verdict, comment: Text, instructor: Text, made: Moment }

pub fn of(db: State, sheet: Sheet, due: Moment?) -> History {
  var versions = List<ShownVersion>()
  for at, version in sheet.versions {
    decisions = sheet.decisions.filter(decision => decision.version == at + 1)
    versions.push(ShownVersion {
      number: at + 1,
      traverse: version.traverse,
      note: version.note,
      handed_in: version.handed_in,
      decisions: decisions.map(decision => shown(db, decision)),
    })
  }

  History {
    status: sheet.status(),
    is_late: sheet.is_late(due),
    revision: sheet.revision(),
    versions,
  }
}

fn shown(db: State, decision: Decision) -> ShownDecision {
  Decision { verdict, comment, instructor_id, made, .. } = decision
  ShownDecision { verdict, comment, instructor: account.name_of(db, instructor_id), made }
}
