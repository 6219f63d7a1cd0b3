// Inviting two people to a list, and reminding them of it.
import calls
import email { Email }
import server/backend { After, Tx, User }
import server/members
import server/password_reset
import ./access
import ./account { UserName }
import ./account_mail
import ./notices
import ./renewals
import ./state { database, Pair, Seat, Standing, State }

pub data Invitee { name: UserName, email: Email }

// Checking the mail settings needs a port, which a transaction can't use. So this returns `After`,
// and Invitation's `save` is the transaction, which gives the pair's id.
export mutation invite(
  _: User,
  list_id: Text,
  first: Invitee,
  second: Invitee,
) -> After<Invitation, Text> {
  account_mail.check_can_send()
  After(Invitation { list_id, first, second })
}

data Invitation { list_id: Text, first: Invitee, second: Invitee }

Invitation is backend.Change {
  fn save(self, user: User, edit db: State, edit tx: Tx) -> Text {
    questionnaire = access.own_list(db, user, @list_id).questionnaire
    if not questionnaire.takes_pairs() { fail calls.invalid(questionnaire.obstacles().join(" ")) }

    first = seat_for(edit db, edit tx, @first)
    second = seat_for(edit db, edit tx, @second)
    if first.person_id == second.person_id {
      fail calls.invalid("A pair needs two different email addresses.")
    }

    pair = Pair { list_id: @list_id, first, second, invited_at: tx.now }
    access.check_may_facilitate(user, pair)
    if db.pairs.find(it => it.list_and_people, pair.list_and_people()) is some((_, earlier)) {
      fail calls.invalid(already_invited(earlier.standing))
    }

    id = tx.new_id()
    for seat in [pair.first, pair.second] { notices.add(edit tx, id, seat, :invited) }
    db.pairs.insert(id, pair)
    id
  }
}

table already_invited(earlier: Standing) -> Str {
  :live      => "These two have already been invited to this list."
  :withdrawn => "These two have already been invited to this list. Restore that invitation instead."
  :left(_)   => "These two can't answer this list again. One had sealed before their pair ended, and a sealed form is never reopened."
}

export mutation remind(user: User, edit db: State, edit tx: Tx, id: Text) {
  pair = access.facilitated_pair(db, user, id)
  if pair.is_finished() or pair.standing is not :live {
    fail calls.invalid("There's nobody to remind in this pair.")
  }

  if pair.reminded_at is some(last) and tx.now - last < 24h {
    fail calls.invalid("They've been reminded in the last day. Give them a little longer.")
  }

  for seat in [pair.first, pair.second] {
    if seat.is_sealed { continue }

    // This includes someone who has handed in, or refusing a closed account would show who hasn't.
    ensure_way_in(
      edit db,
      edit tx,
      tx.members.get(seat.person_id) else fail closed_account(seat.email),
    )
    notices.remind(db, edit tx, id, seat)
  }

  db.pairs.put(id, Pair { ..pair, reminded_at: tx.now })
}

fn seat_for(edit db: State, edit tx: Tx, invitee: Invitee) -> Seat {
  address: Text = "{invitee.email}"
  if tx.members.by_name(address) is some(member) {
    ensure_way_in(edit db, edit tx, member)
    return Seat { person_id: member.id, name: invitee.name, email: address }
  }

  newcomer = mail_password_link(edit db, edit tx, address)
  db.names.put(newcomer.id, invitee.name)
  Seat { person_id: newcomer.id, name: invitee.name, email: address }
}

// Someone who has no password yet gets a new link, since their last may have expired.
fn ensure_way_in(edit db: State, edit tx: Tx, member: members.Member) {
  if member.disabled { fail closed_account(member.name) }
  if renewals.may_renew(member) { _ = mail_password_link(edit db, edit tx, member.name) }
}

// This adds the account if it's new. The link goes by mail, so the facilitator can't sign in with
// it.
fn mail_password_link(edit db: State, edit tx: Tx, address: Str) -> members.Member {
  member = password_reset.invite(edit tx, address, members.allowed_by_app(), database)
  db.link_times.put(member.id, tx.now)
  member
}

fn closed_account(address: Str) -> calls.CallError {
  calls.invalid("An admin has closed the account for {address}.")
}
