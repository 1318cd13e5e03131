import calls { CallError, ExportCall }
import tasks
import server/scenarios { TestClient, kill, power_loss, start }
import ../share/course { meadow_course, measured }
import ./exercises
import ./helpers/accounts { invited, joined, signed_in }
import ./helpers/actions {
  changing_course, course_of, is_confirmed, meadow_terms, set_course, set_meadow,
}
import ./main { play }

with scenarios

test "any course comes back unchanged after a restart, until it's removed" (course: Course) {
  play(() => {
    admin = signed_in("admin")
    (id, other_id) = (set_meadow(admin), set_meadow(admin))
    expect course_of(admin, id) is none
    set_course(admin, id, meadow_course())
    set_course(admin, id, course)
    kill()
    start([])
    expect course_of(admin, id) == course and course_of(admin, other_id) is none
    set_course(admin, id, none)
    expect course_of(admin, id) is none
  })
}

test "an exercise's course is deleted with it, and it can't be given another" {
  play(() => {
    admin = signed_in("admin")
    id = set_meadow(admin)
    setting = changing_course(admin, id, meadow_course())
    admin.send(setting)
    admin.send(Server.exercises.delete(id, Seen.of(meadow_terms)))
    expect course_of(admin, id) fails e and e.kind is :not_found
    expect admin.send(setting) fails e and e.kind is :not_found
  })
}

test "a course that the form would refuse is refused without it, and the saved one stays" {
  play(() => {
    admin = signed_in("admin")
    id = set_meadow(admin)
    set_course(admin, id, meadow_course())
    next = Course { ..measured("10/11 20/22 N30E/33"), bearing_limit: 7.5, distance_limit: 8.5 }
    fair = changing_course(admin, id, next)
    for (good, bad, why) in [
      (`{"bearing":"010°","distance":11.00},`, "", "A course has from 3 to 60 legs."),
      ("22.00", "0.99", "Enter a distance from 1.00 to 9,999.99 meters."),
      ("22.00", "10000.00", "Enter a distance from 1.00 to 9,999.99 meters."),
      ("N30°E", "N91E", "must be from 0 to 360, or like N45E"),
      ("7.5", "45.1", "Enter a limit from 0.1 to 45.0 degrees."),
      ("8.5", "0.0", "Enter a limit from 0.1 to 99.9 percent."),
    ] {
      expect fair.body.contains(good)
      expect admin.send(ExportCall { ..fair, body: fair.body.replace(good, bad) }) fails e
        and e.kind is :invalid
        and e.message.contains(why)
    }

    expect course_of(admin, id) == meadow_course()
  })
}

test "a student is refused in the same words, whether or not there's a course" {
  play(() => {
    (admin, ann) = (signed_in("admin"), joined("ann"))
    id = set_meadow(admin)
    before = refusals(ann, id)
    set_course(admin, id, meadow_course())
    expect refusals(ann, id) == before
    expect before.size == 5 and before.all(refusal => refusal.kind is :forbidden)
    expect course_of(admin, id) == meadow_course()
  })
}

// They try to read, set and remove it, with each guess at what's there.
fn refusals(student: TestClient, id: Str) -> List<CallError> {
  var refused = List<CallError>()
  _ = course_of(student, id) catch CallError(why) { refused.push(why) }
  for guess in [none, some(meadow_course())] {
    seen = Seen.of(guess)
    for call in [Server.courses.set(id, seen, meadow_course()), Server.courses.remove(id, seen)] {
      student.send(call) catch CallError(why) { refused.push(why) }
    }
  }

  refused
}

test "of three instructors who change a course at once, just one succeeds" {
  play(() => {
    instructors = ["ida", "ivo", "ira"].map(name => invited(name, :instructor).0)
    id = set_meadow(instructors[0])
    set_course(instructors[0], id, meadow_course())
    wanted = [some(measured("1/1 2/2 3/3")), some(measured("4/4 5/5 6/6")), none]
    changes = wanted.map(course => changing_course(instructors[0], id, course))
    confirmed = simulate(only: [], () => {
      tasks.map_index(changes.size, at => is_confirmed(instructors[at], changes[at]))
    })

    expect confirmed.count(it => it) == 1
    expect course_of(instructors[0], id) == wanted[confirmed.find(true) else never]
  })
}

test "a course is saved whole or not at all, even if the server crashes or its disk fails" {
  set_time_limit(2m)
  play(() => {
    admin = signed_in("admin")
    (id, next) = (set_meadow(admin), measured("1/1 2/2 3/3"))
    set_course(admin, id, meadow_course())
    changing = changing_course(admin, id, next)
    was_confirmed = simulate(() => is_confirmed(admin, changing))
    power_loss()
    start([])
    saved = course_of(admin, id)
    expect saved == next or (saved == meadow_course() and not was_confirmed)
  })
}
