// Starts the server, which embeds the built page. Its settings are HOST, PORT, HOSTS, DATA,
// STET_BEHIND_PROXY, ADMIN_EMAIL, ADMIN_PASSWORD and those in mail_settings.stet.

import cores
import settings
import system
import server/backend
import server/built_page
import server/compression
import server/config
import server/earlier_pages
import server/http
import server/private_rows
import server/saved_state
import ./access
import ./answers
import ./checkpoints
import ./class_settings
import ./classes
import ./days_off
import ./logs
import ./people
import ./questions
import ./reading
import ./responses
import ./roster
import ./routes
import ./secrecy  // so that a release proves it
import ./shelf
import ./snow_days
import ./state { database }
import ./teachers_only  // so that a release proves it

// Nothing else can look inside a private row. This doesn't cover a copy of what's in one.
claim never uses private_rows.read_as except [
  access.any_question,
  access.open_question,
  access.own_extension,
  access.own_message,
  access.own_log,
  access.students_extension,
  access.students_log,
  access.students_message,
  state.State.rules,
]

// Each of those in access.stet takes a Student or a Teacher, so these are all the routes that can
// reach a private row. Before you list another, add it to secrecy.stet or teachers_only.stet.
claim never uses access.student except [
  answers.mine,
  answers.write,
  logs.add,
  logs.set_crossed_out,
  reading.mine,
  shelf.mine,
]

claim never uses access.teacher except [
  checkpoints.add, checkpoints.delete, checkpoints.update,
  class_settings.contents, class_settings.delete, class_settings.update,
  classes.CopiedClass.save, classes.NewCode.save, classes.taught,
  days_off.add_break, days_off.delete_break, days_off.set_weekdays,
  questions.delete, questions.list, questions.pin, questions.update,
  responses.by_student, responses.reply, responses.to_question,
  roster.members, roster.one, roster.removed,
  roster.set_extension, roster.set_quorum, roster.set_removed,
  shelf.mine,
  snow_days.call,
]

fn main() {
  system.private_file_modes()  // so that this machine's other users can't read what it saves
  host = settings.host("HOST") else "127.0.0.1"
  port = settings.port("PORT") else 8080
  routes.config().validate(host)  // so that a bad setting stops it before it upgrades the data
  var page = built_page.load()
  with saved_state.Store = database.open(state.store_options) {
    // After a deploy, a returning visitor then downloads only what has changed in the scripts.
    earlier_pages.remember(edit page, database.upload_folder().path)
    people.add_first_admin()

    // Up to four cores serve requests. They share what's provided above, and each has its own
    // copy of anything that's created inside this call (stet doc SERVICE.cores).
    cores.each(config.core_count(port), _ => {
      http.serve(
        host,
        port,
        routes.config(),
        routes.identify,
        backend.error_response,
        store: database.upkeep(),
        router => {
          routes.add(edit router)

          router.public_page("GET /*", page)
          router.health("/healthz", () => true)
        },
        order: compression.Gzipped(),
      )
    })
  }
}
