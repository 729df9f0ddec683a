// Starts the server, which embeds the built page. Its settings are HOST, PORT, HOSTS, DATA,
// STET_BEHIND_PROXY, ADMIN_EMAIL, ADMIN_PASSWORD and those in mailing.stet.

import cores
import settings
import system
import server/backend
import server/built_page
import server/compression
import server/config
import server/earlier_pages
import server/http
import server/members
import server/password_reset
import server/private_rows
import server/saved_state
import ./access
import ./account
import ./account_mail
import ./cousins
import ./dismissals
import ./match_mail
import ./old_data
import ./people
import ./privacy
import ./research
import ./routes
import ./rules
import ./state { database }

// Only these functions can look inside a research list, a dismissal or a choice of mail about new
// matches, whatever is added to the program later. The last two return nothing.
claim never uses private_rows.read_as except [
  access.own,
  cousins.count,
  match_mail.queue_each_morning,
  match_mail.send_all,
]

// Only these make one, so nothing else can hide a thread from a member.
claim never uses private_rows.Private.new except [
  account.set_match_mail,
  research.add,
  research.change,
  dismissals.dismiss,
  rules.dismisses_for_self,
  old_data.add_choices,
]

// Only these mutations close, disable or enable an account, and each records that it has.
claim never uses members.remove_account except [account.leave]
claim never uses members.delete_account
claim never uses members.withdraw_invitation except [people.withdraw]
claim never uses members.disable except [people.set_disabled]
claim never uses members.enable except [people.set_disabled]

// Whoever has a code for a password link can take over its account. Only this function gets one.
claim never uses password_reset.send_codes except [account_mail.send_links]

// Only this function sets a role, and it claims that nobody but an admin gives one out.
claim never uses members.set_role except [people.give_role]

fn main() {
  system.private_file_modes()  // so that this machine's other users can't read what it saves
  host = settings.host("HOST") else "127.0.0.1"
  port = settings.port("PORT") else 8080
  routes.config().validate(host)  // so that a bad setting stops it before it upgrades the data
  var page = built_page.load()
  with saved_state.Store = database.open(state.store_options) {
    // After a deploy, a returning visitor then downloads only what has changed in the scripts.
    earlier_pages.remember(edit page, database.upload_folder().path)
    people.add_first_admin()
    old_data.upgrade()

    // Up to four cores serve requests. They share what's provided above, and each has its own
    // copy of anything that's created inside this call (stet doc SERVICE.cores).
    cores.each(config.core_count(port), _ => {
      http.serve(
        host,
        port,
        routes.config(),
        routes.identify,
        backend.error_response,
        store: database.upkeep(),
        router => {
          routes.add(edit router)

          router.public_page("GET /*", page)
          router.health("/healthz", () => true)
        },
        order: compression.Gzipped(),
      )
    })
  }
}
