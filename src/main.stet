// Starts the server, which embeds the built page. Its settings are HOST, PORT, HOSTS, DATA,
// STET_BEHIND_PROXY, ADMIN_EMAIL, ADMIN_PASSWORD and those in mail_settings.stet.

import cores
import settings
import system
import server/backend
import server/built_page
import server/compression
import server/config
import server/earlier_pages
import server/http
import server/private_rows
import server/saved_state
import ../share/bearing { Bearing }
import ./access
import ./courses
import ./exercises
import ./people
import ./privacy  // so that its claims are proved
import ./results
import ./reviews
import ./routes
import ./state { database }

// Only these can look inside a private row, and those in access.stet claim whom they read for.
claim never uses private_rows.read_as except [
  access.tolerance_of,
  access.course_of,
  access.own_sheet,
  access.sheet_to_review,
  state.State.rules,
]

// A reversed bearing would hint at a suspect even with no tolerance to judge it by. So only these
// try one, and each claims that it refuses a student.
claim never uses Bearing.reversed except [reviews.one, results.for_exercise]

// Only these can read a tolerance. privacy.stet has to list each mutation that's here.
claim never uses access.tolerance_of except [
  exercises.terms,
  exercises.update,
  exercises.delete,
  results.for_exercise,
  reviews.one,
  reviews.decide,
]

// The same goes for a course.
claim never uses access.course_of except [
  courses.one,
  courses.set,
  courses.remove,
  results.for_exercise,
  reviews.one,
  reviews.decide,
]

fn main() {
  system.private_file_modes()  // so that this machine's other users can't read what it saves
  host = settings.host("HOST") else "127.0.0.1"
  port = settings.port("PORT") else 8080
  routes.config().validate(host)  // so that a bad setting stops it before it upgrades the data
  var page = built_page.load()
  with saved_state.Store = database.open(state.store_options) {
    // After a deploy, a returning visitor then downloads only what has changed in the scripts.
    earlier_pages.remember(edit page, database.upload_folder().path)
    people.add_first_admin()

    // Up to four cores serve requests. They share what's provided above, and each has its own
    // copy of anything that's created inside this call (stet doc SERVICE.cores).
    cores.each(config.core_count(port), _ => {
      http.serve(
        host,
        port,
        routes.config(),
        routes.identify,
        backend.error_response,
        store: database.upkeep(),
        router => {
          routes.add(edit router)

          router.public_page("GET /*", page)
          router.health("/healthz", () => true)
        },
        order: compression.Gzipped(),
      )
    })
  }
}
