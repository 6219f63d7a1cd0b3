// Fresh links for invitees who ask for one. The library's own reset never outlasts an invitation.
import server/jobs
import server/members { Member }
import server/password_reset
import server/rules
import server/saved_state { Tx }
import ./roles { Role }
import ./state { database, State }

// An invitation that comes with a role is only for an admin to renew.
pub fn may_renew(member: Member) -> Bool {
  member.invited and member.role == Role.member.rank() and not member.disabled
}

pub fn invitee_at(address: Str) -> Member? {
  member = try database.members().by_name(address)
  if may_renew(member) { member } else { none }
}

// Each job has an account's id.
data Renewals {}

Renewals is jobs.Queue { name = "renewals" }

// This saves a job even for nobody, so that a slow or a full disk doesn't show who is an invitee.
pub fn request(invitee: Member?) {
  database.change(rules.no_caller(), (_, tx) => Renewals {}.add(edit tx, "", invitee?.id else ""))
}

// Runs until the server stops.
pub fn renew_all() {
  Renewals {}.run(database, :exact, _ => (), (db, tx, id, _) => renew(edit db, edit tx, id))
}

fn renew(edit db: State, edit tx: Tx, id: Str) {
  // The harms that must never happen: a visitor brings back a role, or fills someone's inbox.
  claim before password_reset.queue_code(_, member_id, _) {
    (old tx).members.get(member_id) is some(invitee)
      and invitee.invited
      and invitee.role == 0
      and not invitee.disabled
      and if (old db).link_times.row(member_id) is some(last) { (old tx).now - last >= 10m }
  }

  claim if succeeds and password_reset.queue_code called { db.link_times.row(id) == (old tx).now }

  member = tx.members.get(id) else return
  if not may_renew(member) { return }
  if db.link_times.get(id) is some(last) and tx.now - last < 10m { return }

  db.link_times.put(id, tx.now)
  password_reset.queue_code(edit tx, id, database)
}
