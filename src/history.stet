// A sheet as it's sent to the page. Its student sees this, so it has nothing about suspects.
import ../share/traverse { Traverse }
import ./account
import ./sheet { Decision, Sheet, Status, Verdict }
import ./state { State }

pub data History { status: Status, is_late: Bool, revision: Int, versions: List<ShownVersion> }

pub data ShownVersion {
  key number: Int,
  traverse: Traverse,
  note: Text,
  handed_in: Moment,
  decisions: List<ShownDecision>,
}

pub data ShownDecision { verdict: Verdict, comment: Text, instructor: Text, made: Moment }

// It has every version, in order, and no other.
pub spec fn History.shows(self, db: State, sheet: Sheet, due: Moment?) -> Bool {
  @status == sheet.status()
    and @is_late == sheet.is_late(due)
    and @revision == sheet.versions.size + sheet.decisions.size
    and @versions.size == sheet.versions.size
    and every at in 0..@versions.size { @versions[at].shows(db, sheet, at) }
}

// It's the version at this position as it was kept, with just its own decisions, in order.
pub spec fn ShownVersion.shows(self, db: State, sheet: Sheet, at: Int) -> Bool {
  kept = sheet.versions.get(at) else return false
  own = sheet.decisions.filter(decision => decision.version == at + 1)
  @number == at + 1
    and @traverse == kept.traverse
    and @note == kept.note
    and @handed_in == kept.handed_in
    and @decisions.size == own.size
    and every i in 0..own.size { @decisions[i].shows(db, own[i]) }
}

pub spec fn ShownDecision.shows(self, db: State, kept: Decision) -> Bool {
  @verdict == kept.verdict
    and @comment == kept.comment
    and @made == kept.made
    and @instructor == (db.names.row(kept.instructor_id) else "")
}

pub fn of(db: State, sheet: Sheet, due: Moment?) -> History {
  claim result.shows(db, sheet, due)

  // No decision drops out of sight.
  claim if sheet.is_orderly() {
    every decision in sheet.decisions {
      any entry in result.versions[decision.version - 1].decisions { entry.shows(db, decision) }
    }
  }

  var versions = List<ShownVersion>()
  for at, version in sheet.versions {
    decisions = sheet.decisions.filter(decision => decision.version == at + 1)
    versions.push(ShownVersion {
      number: at + 1,
      traverse: version.traverse,
      note: version.note,
      handed_in: version.handed_in,
      decisions: decisions.map(decision => shown(db, decision)),
    })
  }

  History {
    status: sheet.status(),
    is_late: sheet.is_late(due),
    revision: sheet.revision(),
    versions,
  }
}

fn shown(db: State, decision: Decision) -> ShownDecision {
  Decision { verdict, comment, instructor_id, made, .. } = decision
  ShownDecision { verdict, comment, instructor: account.name_of(db, instructor_id), made }
}
