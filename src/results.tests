import calls { Edit }
import csv
import test_tabs { BrowserTab, css }
import server/scenarios { TestClient, wait }
import ../share/course { meadow_course }
import ./exercises { Terms }
import ./helpers/accounts { invited, joined, signed_in }
import ./helpers/actions { deciding, hand_in_as, meadow_terms, set_meadow }
import ./helpers/camps { Camp, busy_camp }
import ./helpers/samples {
  at_the_limits, doubtful, east_for_west, mended, miscounted, over_the_limits, today_at, triangle,
}
import ./helpers/screens { drawn, table_row }
import ./main { play }
import ./people
import ./reviews

with scenarios, test_tabs

test "each student's newest version is listed, starting with the one that has waited longest" {
  play(() => {
    camp = busy_camp()
    tab = camp.ida.open_tab("/exercises/{camp.meadow}")
    expect tab.texts(css(".stats dd")) == ["2", "1", "0", "1"]
    expect tab.texts(css(".student")) == ["cy", "bo", "ann", "di"]
    expect [1, 2, 3, 4].map(n => tab.texts(css("tbody tr:nth-child({n}) > *"))[2..7].join("|")) == [
      "Awaiting review|20.00 m|10.0%|Unexplained gap|1",
      "Awaiting review|4.00 m|2.0%|Closes|2",
      "Returned|60.02 m|50.1%|Suspect leg 2|1",
      "Not handed in||||",
    ]

    expect ["danger", "success", "warning"].map(tone => tab.texts(css("tbody td > .{tone}")))
      == [["Unexplained gap"], ["Closes"], ["Suspect leg 2"]]

    // Cy's loop is 60 m tall and drawn as 328, and it ends 20 m north of its start.
    expect drawn(tab, "tbody tr:first-child .gap") == "123.3 274.7 123.3 384"

    // The table follows what's handed in while it's open.
    hand_in_as(camp.ann, camp.meadow, mended)
    expect scenarios.becomes_true(15s, () => tab.texts(css(".stats dd")) == ["3", "0", "0", "1"])

    tab.click("ann")
    tab.click("Next: cy")
    expect tab.texts(css("h1")) == ["cy"] and tab.is_visible("Next: bo")
  })
}

test "the table can be downloaded for a gradebook" {
  play(() => {
    camp = busy_camp()
    tab = camp.ida.open_tab("/exercises/{camp.meadow}")
    tab.click("Download")
    [file] = tab.downloads() else never
    expect file.name == "Meadow loop.csv" and file.body.starts_with("\u{feff}")
    expect file.text().replace(`"`, "").lines() == [
      "Student,Email,Status,Late,Versions,Gap (m),Closure error (%),Finding,Course",
      "cy,cy@example.com,Awaiting review,No,1,20.00,10.0,Unexplained gap,",
      "bo,bo@example.com,Awaiting review,No,2,4.00,2.0,Closes,",
      "ann,ann@example.com,Returned,No,1,60.02,50.1,Suspect leg 2,",
      "di,di@example.com,Not handed in,No,,,,,",
    ]
  })
}

// The cells of the spreadsheet's rows, below its headings.
fn downloaded_rows(tab: BrowserTab) -> List<List<Text>> {
  tab.click("Download")
  file = tab.downloads().last() else panic("nothing was saved")
  csv.rows(file.text(), ',')[1..]
}

test "the spreadsheet has the rows that the table shows, in its order" {
  play(() => {
    camp = Camp()
    (bo, cy, _) = (joined("bo"), joined("cy"), joined("di"))
    hand_in_as(bo, camp.meadow, "000/52 090/50 180/48 270/50")
    hand_in_as(cy, camp.meadow, "000/150 090/50 180/50 270/50")
    tab = camp.ida.open_tab("/exercises/{camp.meadow}")
    tab.click("Gap")
    expect [1, 2, 3, 4].map(number => table_row(tab, number)[3])
      == ["4.00 m", "60.02 m", "100.00 m", ""]
    expect tab.texts(css(".student")) == ["bo", "ann", "cy", "di"]
    expect downloaded_rows(tab).map(cells => cells[0]) == ["bo", "ann", "cy", "di"]

    tab.type("Search", "Closes")
    expect downloaded_rows(tab).map(cells => cells[0]) == ["bo"]
  })
}

test "a name in the spreadsheet is never a formula, and keeps its comma and its accents" {
  play(() => {
    admin = signed_in("admin")
    admin.send(Server.people.invite("=1+1", "sum@example.com", :student))
    admin.send(Server.people.invite("Lee, Zoë", "lee@example.com", :student))
    tab = admin.open_tab("/exercises/{set_meadow(admin)}")
    tab.click("Download")
    lines = tab.downloads()[0].text().lines().map(line => Text(line))
    expect lines[1].starts_with(`"'=1+1",`) and lines[2].starts_with(`"Lee, Zoë",`)
  })
}

test "the Course column compares each newest version, on the screen and in the spreadsheet" {
  play(() => {
    camp = Camp.with_course(east_for_west)
    (bo, cy, di, _) = (joined("bo"), joined("cy"), joined("di"), joined("ed"))
    hand_in_as(bo, camp.meadow, at_the_limits)
    hand_in_as(cy, camp.meadow, at_the_limits)
    hand_in_as(cy, camp.meadow, over_the_limits)
    hand_in_as(di, camp.meadow, triangle)
    tab = camp.ida.open_tab("/exercises/{camp.meadow}")
    expect tab.texts(css("thead th"))[5..7] == ["Finding", "Course"]
    expect tab.texts(css("tbody tr:first-child > *"))[5] == "Unexplained gap"
    expected: List<Text> = ["Leg 3 off", "Matches", "Legs 1 and 3 off", "3 legs, not 4", ""]
    expect tab.texts(css("tbody tr > :nth-child(7)")) == expected

    tab.click("Download")
    lines = tab.downloads()[0].text().lines().map(line => Text(line))
    for at, cell in expected { expect lines[at + 1].ends_with(`,"` + cell + `"`) }
  })
}

test "the Course column follows the course, and leaves the screen with it" {
  play(() => {
    camp = Camp(miscounted)
    tab = camp.ida.open_tab("/exercises/{camp.meadow}")
    headings = tab.texts(css("thead th"))
    expect not headings.has("Course")
    camp.set_course(meadow_course())
    expect scenarios.becomes_true(15s, () => tab.is_visible("Leg 2 off"))
    camp.set_course(Course { ..meadow_course(), distance_limit: 50.0 })
    expect scenarios.becomes_true(15s, () => tab.is_visible("Matches"))
    camp.set_course(none)
    expect scenarios.becomes_true(15s, () => tab.texts(css("thead th")) == headings)
  })
}

test "a late sheet is marked in the table, the spreadsheet and its student's list" {
  play(() => {
    (admin, ann) = (signed_in("admin"), joined("ann"))
    id = admin.send(Server.exercises.add(Terms { ..meadow_terms, due: Clock.now() - 1h }))
    hand_in_as(ann, id, mended)
    tab = admin.open_tab("/exercises/{id}")
    tab.click("Download")
    expect tab.is_visible("Late") and tab.downloads()[0].text().contains("Yes")
    expect ann.open_tab("/").is_visible("Late")
  })
}

fn hand_in_at(clock: Str, student: TestClient, exercise_id: Str) {
  wait(today_at(clock) - Clock.now())
  hand_in_as(student, exercise_id, mended)
}

test "a sheet is on time until its due minute has ended, on every screen and in the spreadsheet" {
  play(() => {
    (ida, terms) = (signed_in("admin"), Terms { ..meadow_terms, due: today_at("09:05:00") })
    id = ida.send(Server.exercises.add(terms))
    students = ["ann", "bo", "cy"].map(name => invited(name))
    for at, clock in ["09:05:00", "09:05:59", "09:06:00"] { hand_in_at(clock, students[at].0, id) }
    (due, late) = each(
      ("09:05:00", [false, false, true]),
      ("09:04:00", [true, true, true]),
      ("09:06:00", [false, false, false]),
    )
    _ = ida.send(Server.exercises.update(id, Edit.of(terms, Terms { ..terms, due: today_at(due) })))

    results = ida.open_tab("/exercises/{id}")
    results.click("Download")
    lines = results.downloads()[0].text().replace(`"`, "").lines().map(line => Text(line))
    for at, (student, student_id) in students {
      expect lines[at + 1].split(',').list()[3] == if late[at] { "Yes" } else { "No" }
      expect results.has_text(css("tbody tr:nth-child({at + 1})"), "Late") == late[at]
      expect ida.open_tab("/exercises/{id}/sheets/{student_id}").is_visible("Late") == late[at]
      for path in ["/", "/sheets/{id}"] {
        expect student.open_tab(path).is_visible("Late") == late[at]
      }
    }
  })
}

// The students whom the table lists after a search, in alphabetical order.
fn found_by(search: Str, tab: BrowserTab) -> List<Text> {
  tab.type("Search", search)
  tab.texts(css(".student")).sorted()
}

test "a search for Late finds the late sheets, and whoever has it in their name" {
  play(() => {
    ida = signed_in("admin")
    id = ida.send(Server.exercises.add(Terms { ..meadow_terms, due: today_at("09:05:00") }))
    [ann, slater, bo, cy, di, _] =
      ["ann", "slater", "bo", "cy", "di", "ed"].map(name => invited(name)) else never
    for (student, _) in [ann, slater] { hand_in_at("09:02:00", student, id) }
    for (student, _) in [bo, cy, di] { hand_in_at("09:10:00", student, id) }
    ida.send(deciding(ida, id, di.1, :accepted))

    tab = ida.open_tab("/exercises/{id}")
    for search in ["Late", "late", "LATE"] {
      expect found_by(search, tab) == ["bo", "cy", "di", "slater"]
    }

    expect found_by("Awaiting", tab) == ["ann", "bo", "cy", "slater"]
  })
}

test "each word that a row shows finds just the rows that show it" {
  play(() => {
    camp = busy_camp()
    camp.set_course(meadow_course())
    wait(1h)
    camp.change_terms(Terms { ..meadow_terms, due: Clock.now() - 5m })
    (ed, ed_id) = invited("ed")
    hand_in_as(ed, camp.meadow, at_the_limits)
    camp.ida.send(deciding(camp.ida, camp.meadow, ed_id, :accepted))

    // These are the columns of words, which are Student, Status, Finding and Course.
    tab = camp.ida.open_tab("/exercises/{camp.meadow}")
    rows = List.filled_by(5, at => {
      cells = table_row(tab, at + 1)
      [0, 2, 5, 6].map(column => cells[column].lower_ascii()).join(" ")
    })

    names = tab.texts(css(".student"))
    words = Set.of(rows.join(" ").words().list().map(word => Text(word)))
    expect ["late", "awaiting", "returned", "accepted", "suspect", "matches"].all(
      it => words.has(it)
    )
    for word in words {
      if word[0].is_digit() { continue }
      showing = List.filled_by(5, at => at).filter(at => rows[at].contains(word))
      expect (word, found_by(word, tab)) == (word, showing.map(at => names[at]).sorted())
    }
  })
}

test "another exercise's sheets aren't counted" {
  play(() => {
    camp = Camp(mended)
    results = camp.ida.send(Server.results.for_exercise(set_meadow(camp.ida)))
    expect results.students.map(it => (it.name, it.status)) == [("ann", :not_handed_in)]
  })
}

test "someone who has left is listed only if they handed in a sheet" {
  play(() => {
    (camp, (_, bo_id)) = (Camp(), invited("bo"))
    for id in [copy camp.ann_id, bo_id] { camp.ida.send(Server.people.set_disabled(id, true)) }
    expect camp.ida.send(Server.results.for_exercise(camp.meadow)).students.map(it => it.name)
      == ["ann"]
  })
}

test "a student can't see the results, or their own once they're an instructor" {
  play(() => {
    camp = Camp()
    asking = Server.results.for_exercise(camp.meadow)
    expect camp.ann.send(asking) fails e and e.kind is :forbidden
    signed_in("admin").send(Server.people.set_role(camp.ann_id, :instructor))
    expect camp.ann.send(asking).students.is_empty() and camp.ida.send(asking).students.size == 1
  })
}

test "the same figures are judged by each exercise's own tolerance" {
  play(() => {
    camp = Camp(doubtful)
    ridge = camp.ida.send(Server.exercises.add(Terms {
      title: "Ridge loop",
      tolerance: 1.5,
      unit: :meters,
    }))

    hand_in_as(camp.ann, ridge, doubtful)
    judged = [copy camp.meadow, ridge].map(id => {
      row = copy camp.ida.send(Server.results.for_exercise(id)).students[0]
      finding = copy camp.ida.send(Server.reviews.one(id, camp.ann_id)).findings[0]
      expect row.newest?.suspects == finding.suspects
      (finding.allowance, finding.suspects)
    })

    expect judged == [(2.44, [1]), (1.50, [])]
  })
}
