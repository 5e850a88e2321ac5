// Starts the server, which embeds the built page. Its settings are HOST, PORT, HOSTS, DATA,
// STET_BEHIND_PROXY, ADMIN_EMAIL, ADMIN_PASSWORD and those in mail_settings.stet.

import cores
import settings
import system
import server/backend
import server/built_page
import server/config
import server/earlier_pages
import server/http
import server/members
import server/private_rows
import server/saved_state
import ./access
import ./conversations
import ./people
import ./privacy
import ./profile
import ./replies
import ./requests
import ./routes
import ./state { database }

// Only these functions can look inside a private row. Each of access.stet's has a claim about whom
// it reads for, and the rules return nothing.
claim never uses private_rows.read_as except [
  access.messages,
  access.own_contact,
  access.shared_contact,
  state.State.rules,
]

// Another person's details and messages come only by way of the query that has claims about them.
// A reply also reads the question, to save it again.
claim never uses access.shared_contact except [conversations.mine]
claim never uses access.messages except [conversations.mine, requests.send_reply]

// A contact email starts out as the sign-in address, so only an admin can list those.
claim never uses members.Members.list except [people.list]

// A mentor's number of mentees, like the rest of their profile, is what they last entered, unless
// disabling their account has hidden them.
claim never uses state.State.save_mentor except [profile.save]
claim never uses state.State.hide_mentor except [people.set_disabled]

// A name is confirmed only when an admin says so, or gives it in an invitation.
claim never uses state.State.confirm_name except [people.confirm_name, people.Invitation.save]

fn main() {
  system.private_file_modes()  // so that this machine's other users can't read what it saves
  host = settings.host("HOST") else "127.0.0.1"
  port = settings.port("PORT") else 8080
  routes.config().validate(host)  // so that a bad setting stops it before it upgrades the data
  var page = built_page.load()
  with saved_state.Store = database.open(state.store_options) {
    // After a deploy, a returning visitor then downloads only what has changed in the scripts.
    earlier_pages.remember(edit page, database.upload_folder().path)
    people.add_first_admin()

    // Up to four cores serve requests. They share what's provided above, and each has its own
    // copy of anything that's created inside this call (stet doc SERVICE.cores).
    cores.each(config.core_count(port), _ => {
      http.serve(
        host,
        port,
        routes.config(),
        routes.identify,
        backend.error_response,
        store: database.upkeep(),
        router => {
          routes.add(edit router)

          router.public_page("GET /*", page, drawn_queries: replies.drawn_queries())
          router.health("/healthz", () => true)
        },
        order: replies.GzippedIfSafe {},
      )
    })
  }
}
