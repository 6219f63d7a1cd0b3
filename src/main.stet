// Starts the server, which embeds the built page. Its settings are HOST, PORT, HOSTS, DATA,
// STET_BEHIND_PROXY, ADMIN_EMAIL, ADMIN_PASSWORD and those in mail_settings.stet.

import cores
import settings
import system
import server/backend
import server/built_page
import server/compression
import server/config
import server/earlier_pages
import server/http
import server/members
import server/private_rows
import server/saved_state
import ./access
import ./forms
import ./hand_ins
import ./invitations
import ./leaving
import ./mutation_secrecy  // so that a release proves it
import ./notices
import ./pairs
import ./people
import ./results
import ./routes
import ./secrecy  // so that a release proves it
import ./secret_tables { Forms, HandIns, Plans, MergedIdeasTable }
import ./state { database }

// Only these can get a private row, even to compare it with a guess or to see if it's there.
claim never uses Forms.rows except [access.own_marks, access.shared_ideas, state.State.rules]
claim never uses Plans.rows except [access.plan, state.State.rules]

claim never uses HandIns.rows except [
  access.has_hand_in,
  access.own_hand_in,
  access.partners_hand_in,
  state.State.rules,
]

claim never uses MergedIdeasTable.rows except [
  access.questionnaire,
  access.sealed_with_partner,
  state.State.rules,
]

// Only these can change one, even in a copy of the table that's made to compare with it.
claim never uses Forms.put except [forms.mark, forms.mark_rest_no, forms.seal]
claim never uses Forms.remove except [leaving.leave, pairs.withdraw]
claim never uses Plans.put except [results.set_next_step]
claim never uses HandIns.put except [hand_ins.hand_in]
claim never uses HandIns.remove except [hand_ins.hand_in, leaving.leave, pairs.withdraw]
claim never uses MergedIdeasTable.put except [hand_ins.hand_in]
claim never uses MergedIdeasTable.remove except [leaving.leave, pairs.withdraw]

// Only these can look inside one.
claim never uses private_rows.read_as except [
  access.has_hand_in,
  access.own_hand_in,
  access.partners_hand_in,
  access.questionnaire,
  access.sealed_with_partner,
  access.own_marks,
  access.shared_ideas,
  access.plan,
  state.State.rules,
]

// An index could look inside one too, and any code can search an index.
claim never uses private_rows.Private.read_for_index

// Only these exports can ask for a form or a plan. Each has a proof that it keeps the secret.
claim never uses access.shared_ideas except [results.one, results.set_next_step]
claim never uses access.plan except [results.one, results.set_next_step]

claim never uses access.own_marks except [
  access.shared_ideas,
  forms.mine,
  forms.one,
  forms.mark,
  forms.mark_rest_no,
  forms.seal,
]

// Only these can ask for added ideas, or whether someone has handed in.
claim never uses access.has_hand_in except [notices.remind]
claim never uses access.partners_hand_in except [hand_ins.hand_in]
claim never uses access.own_hand_in except [forms.mine, forms.one, hand_ins.hand_in]
claim never uses access.sealed_with_partner except [forms.one, forms.seal]

claim never uses access.questionnaire except [
  forms.mine,
  forms.one,
  forms.mark,
  forms.mark_rest_no,
  forms.seal,
  hand_ins.hand_in,
  results.one,
  results.set_next_step,
]

// Mail from any other call, such as marking, could tell that someone has begun.
claim never uses notices.add except [
  forms.seal,
  hand_ins.hand_in,
  invitations.Invitation.save,
  invitations.remind,
]

claim never uses notices.add_ending except [leaving.leave]
claim never uses notices.remind except [invitations.remind]

// This is the only way to remove an account, and it's proved to spare anyone who is in a pair.
claim never uses members.withdraw_invitation except [people.withdraw]

// Only these change a role or disable an account, and they end the roles that depended on it.
claim never uses members.set_role except [people.give_role, people.end_pending_roles]
claim never uses members.disable except [people.set_disabled]

fn main() {
  system.private_file_modes()  // so that this machine's other users can't read what it saves
  host = settings.host("HOST") else "127.0.0.1"
  port = settings.port("PORT") else 8080
  routes.config().validate(host)  // so that a bad setting stops it before it upgrades the data
  var page = built_page.load()
  with saved_state.Store = database.open(state.store_options) {
    // After a deploy, a returning visitor then downloads only what has changed in the scripts.
    earlier_pages.remember(edit page, database.upload_folder().path)
    people.add_first_admin()

    // Up to four cores serve requests. They share what's provided above, and each has its own
    // copy of anything that's created inside this call (stet doc SERVICE.cores).
    cores.each(config.core_count(port), _ => {
      http.serve(
        host,
        port,
        routes.config(),
        routes.identify,
        backend.error_response,
        store: database.upkeep(),
        router => {
          routes.add(edit router)

          router.public_page("GET /*", page)
          router.health("/healthz", () => true)
        },
        order: compression.Gzipped(),
      )
    })
  }
}
