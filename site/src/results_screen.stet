// An instructor's view of one exercise, with a row for each student.
import browser
import icons { Icon }
import extra/data_table { DataTable, FilterOption }
import widgets/relative_time { RelativeTime }
import ../../src/results { Results }
import ../../src/sheet { Status }
import ./controls { BackLink }
import ./layout { Shell }
import ./plot { Thumbnail }
import ./result_rows { ResultRow }
import ./sheet_parts { Instructions, StatusBadges }
import ./words

view ResultsScreen(id: Text) at "/exercises/{id}" in Shell {
  live results = await Server.results.for_exercise(id)

  <title>{@results.exercise.title}</title>
  <BackLink href="/">"All exercises"</BackLink>
  <header>
    <hgroup>
      <h1>{@results.exercise.title}</h1>
      <p>"{words.due(@results.exercise.due)} · Tolerance {@results.tolerance}"</p>
    </hgroup>
    <a class="button" href="/exercises/{id}/course">
      if @results.has_course { "Edit the course" } else { "Add a course" }
    </a>
    <a class="button" href="/exercises/{id}/edit">"Edit the exercise"</a>
  </header>
  <Instructions exercise={@results.exercise}/>
  <dl class="stats tally">
    for status in Status.all key status {
      <div>
        <dt>{words.status(status)}</dt>
        <dd>"{@results.students.count(student => student.status == status)}"</dd>
      </div>
    }
  </dl>
  <ResultsTable results={@results}/>
}

view ResultsTable(results: Results) {
  live statuses = Status.all.map(it => FilterOption { value: it.name, label: words.status(it) })
  live all_columns = [
    data_table.column("name", "Student", also_shows: ["email"]),
    data_table.column("loop", "Loop", cell_class: "card-top", has_data: false),
    data_table.column("status", "Status", options: @statuses, also_shows: ["lateness"]),
    data_table.column("gap", "Gap"),
    data_table.column("error", "Closure error"),
    data_table.column("finding", "Finding", cell_class: "wrap"),
    data_table.column("course", "Course", cell_class: "wrap"),
    data_table.column("versions", "Versions"),
    data_table.column("handed_in", "Handed in"),
  ]
  live columns = @all_columns.filter(column => column.field != "course" or results.has_course)
  live rows = results.students.map(student => ResultRow(student))

  // The sheet that has waited longest comes first.
  live table =
    data_table.table(@rows, row => row.id, @columns, default_sort: "status,handed_in,name")

  fn download() {
    text = result_rows.spreadsheet(@table.matching_rows())
    Files.download(File([text], "{results.exercise.title}.csv"))
  }

  <DataTable table={@table} label="Students" empty="No students have joined yet.">
    view cell(row, field) {
      <ResultCell exercise_id={results.exercise.id} row={row} field={field}/>
    }
    view buttons() {
      <button on.click={download()}><Icon name={icons.download}/>"Download"</button>
    }
  </DataTable>
}

view ResultCell(exercise_id: Str, row: ResultRow, field: Str) {
  match field {
    "name" => {
      if row.versions is none {
        <span class="student">{row.name}</span>
      } else {
        <a class="student row-link" href="/exercises/{exercise_id}/sheets/{row.id}">{row.name}</a>
      }
      <small class="muted">{row.email}</small>
    }
    "loop" => if row.traverse is some(traverse) { <Thumbnail traverse={traverse}/> }
    "status" => <StatusBadges status={row.status} is_late={row.is_late()}/>
    "gap" => if row.gap is some(gap) { "{words.meters(gap)}" }
    "error" => if row.error is some(error) { "{error}%" }
    "finding" => if row.tone is some(tone) { <span class={tone}>{row.finding}</span> }
    "course" => "{row.course}"
    "versions" => if row.versions is some(count) { "{count}" }
    else => if row.handed_in is some(at) { <RelativeTime at={at} is_past={true}/> }
  }
}
