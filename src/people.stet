// What admins do to other people's accounts. They can also demote or disable each other. Nobody can
// change their own, so an admin is always left.
//
// Nothing here sets a password or an address, since whoever can do that can sign in as anyone, and
// read what's private to them. People choose their own passwords, by a link that's mailed to them.
import calls
import fields
import server/backend { After, Staff, Tx }
import server/members
import server/password_reset
import ./account
import ./account { UserName }
import ./account_mail
import ./brief
import ./roles
import ./roles { Role }
import ./state { database, PendingRole, State }

// If the role went to whoever joined first, a stranger could take over a new server. If no admin
// can sign in, a new ADMIN_EMAIL adds another, who can then disable the old ones.
pub fn add_first_admin() {
  members.add_admin_from_env_with(
    "ADMIN_EMAIL",
    "ADMIN_PASSWORD",
    database,
    Role.admin.rank(),
    (draft, admin) => { draft.state.names.insert(admin.id, "Admin") },
  )
}

pub data Person {
  key id: Text,
  name: Text,
  email: Text,
  role: Role,
  is_invited: Bool,
  is_disabled: Bool,
  may_change: Bool,
}

pub Person is fields.Fields

export query list(staff: Staff) -> List<Person> {
  database.members().list().items.map(member => Person {
    id: member.id,
    name: account.name_of(database.state(), member.id),
    email: member.name,
    role: roles.with_rank(member.role),
    is_invited: member.invited,
    is_disabled: member.disabled,
    may_change: member.id != staff.id,
  })
}

// Adds a member, and mails them a link. Until they've used it, inviting them again sends a new one.
// Checking the mail settings needs a port, which a transaction can't use. So this returns `After`,
// and Invitation's `save` is the transaction.
export mutation invite(_: Staff, name: UserName, email: Text, role: Role) -> After<Invitation, ()> {
  account_mail.check_can_send()
  account_mail.check_address(email)
  After(Invitation { name, email, role })
}

data Invitation { name: UserName, email: Text, role: Role }

Invitation is backend.Change {
  fn save(self, staff: Staff, edit db: State, edit tx: Tx) {
    member = password_reset.invite(edit tx, @email, members.as_staff(staff), database)
    give_role(staff, edit db, edit tx, member.id, @role)
    db.names.put(member.id, @name)
    db.link_times.put(member.id, tx.now)
  }
}

// Removes someone who hasn't accepted, which ends their link and frees their address.
export mutation withdraw(staff: Staff, edit db: State, edit tx: Tx, id: Text) {
  claim if succeeds { brief.is_in_no_pair(db, id) }

  if db.pairs.count_by(it => it.person_even_if_left, id) > 0 {
    fail calls.invalid(
      "They're in a pair, so they can't be deleted. Disable them, or add them again to send a new link."
    )
  }

  members.withdraw_invitation(edit tx, id, members.as_staff(staff), database)
  db.names.remove(id)
  db.link_times.remove(id)
  db.pending_roles.remove(id)
}

export mutation set_role(staff: Staff, edit db: State, edit tx: Tx, id: Text, role: Role) {
  give_role(staff, edit db, edit tx, id, role)
}

pub fn give_role(staff: Staff, edit db: State, edit tx: Tx, id: Text, role: Role) {
  claim if succeeds and role is not :admin { end_pending_roles(admin_id: id) returned _ }

  members.set_role(edit tx, id, role.rank(), members.as_staff(staff), database)
  if tx.members.get(id)?.invited == true {
    db.pending_roles.put(id, PendingRole { admin_id: staff.id })
  }

  if role is not :admin { end_pending_roles(staff, edit db, edit tx, id) }
}

// Without this, an admin could get back in by a link that they'd sent to a second address.
pub fn end_pending_roles(staff: Staff, edit db: State, edit tx: Tx, admin_id: Text) {
  claim before members.set_role(_, id, rank, _, _) {
    rank == 0 and (old db).pending_roles.row(id)?.admin_id == admin_id
  }

  claim if succeeds {
    every id: Text {
      if (old db).pending_roles.row(id)?.admin_id == admin_id {
        db.pending_roles.row(id) is none
          and any members.set_role(_, demoted, _, _, _) returned _ { demoted == id }
      }
    }
  }

  for id in db.pending_roles.all_with_key(it => it.admin, admin_id).keys() {
    members.set_role(edit tx, id, Role.member.rank(), members.as_staff(staff), database)
    db.pending_roles.remove(id)
  }
}

// Someone who is disabled is signed out and can't sign in. Their rows stay, and so do their pairs.
export mutation set_disabled(
  staff: Staff,
  edit db: State,
  edit tx: Tx,
  id: Text,
  is_disabled: Bool,
) {
  claim if succeeds and is_disabled { end_pending_roles(admin_id: id) returned _ }

  if is_disabled {
    members.disable(edit tx, id, members.as_staff(staff), database)
    end_pending_roles(staff, edit db, edit tx, id)
  } else {
    members.enable(edit tx, id, members.as_staff(staff), database)
  }
}
