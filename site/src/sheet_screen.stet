// A student's own sheet, with every version that they've handed in.
import extra/data_table
import ../../src/account
import ../../src/sheet { Status }
import ../../src/history { History }
import ../../src/my_sheets
import ./controls { BackLink }
import ./layout { Shell }
import ./leg_rows { LegCell }
import ./plot { Legend, Plot }
import ./returns { returned_legs }
import ./sheet_parts {
  Closure, Instructions, Logbook, ReturnNotice, StatusBadges, StrideLine, VersionTabs,
}
import ./version_file
import ./words

view SheetScreen(id: Text) at "/sheets/{id}" in Shell {
  live sheet = await Server.my_sheets.one(id)
  live name = await Server.account.my_name()
  live history = @sheet.history

  fn download(at: Int) {
    version_file.download(@sheet.exercise.title, @name, @history.versions[at])
  }

  <title>{@sheet.exercise.title}</title>
  <BackLink href="/">"All exercises"</BackLink>
  <header>
    <hgroup><h1>{@sheet.exercise.title}</h1><p>{words.due(@sheet.exercise.due)}</p></hgroup>
    <StatusBadges status={@history.status} is_late={@history.is_late}/>
    if @sheet.scope is not :nothing {
      <a class="button" class.primary={@history.status is not :waiting} href="/sheets/{id}/hand-in">
        {next_step(@history.status)}
      </a>
    }
  </header>
  <Instructions exercise={@sheet.exercise}/>
  <ReturnNotice history={@history}/>
  if @history.versions.is_empty() {
    <p class="empty">"You haven't handed in this loop yet."</p>
  } else {
    <VersionTabs history={@history} on.download={download(value)}>
      view panel(at) { <OwnVersion history={@history} at={at}/> }
    </VersionTabs>
    <Logbook history={@history} student={@name}/>
  }
}

table next_step(status: Status) -> Str {
  :not_handed_in => "Enter your loop"
  :returned      => "Enter the new figures"
  else           => "Correct it"
}

view OwnVersion(history: History, at: Int) {
  live traverse = history.versions[at].traverse
  live returned = returned_legs(history.versions[at])
  live rows = leg_rows.of(history, at)
  live table = data_table.table(@rows, row => row.id, leg_rows.columns(), leg_rows.all_on_one_page)

  <div class="workbench">
    <figure>
      <Plot stride={@traverse.stride} legs={@traverse.legs} marked={@returned}/>
      <Legend marked={if @returned.is_empty() { "" } else { "Returned" }}/>
    </figure>
    <div class="stack">
      <Closure traverse={@traverse}/>
      <data_table.Table table={@table} label="Legs" class="legs" cards={false}>
        view cell(row, field) { <LegCell row={row} field={field}/> }
      </data_table.Table>
      <StrideLine history={history} at={at}/>
    </div>
  </div>
}
