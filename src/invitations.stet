// Inviting two people to a list.
import calls
import email { Email }
import server/backend { After, Tx, User }
import server/members
import server/password_reset
import ./access
import ./account { UserName }
import ./account_mail
import ./state { database, Pair, Seat, State }

pub data Invitee { name: UserName, email: Email }

// Checking the mail settings needs a port, which a transaction can't use. So this returns `After`,
// and Invitation's `save` is the transaction, which gives the pair's id.
export mutation invite(
  _: User,
  list_id: Text,
  first: Invitee,
  second: Invitee,
) -> After<Invitation, Text> {
  account_mail.check_can_send()
  After(Invitation { list_id, first, second })
}

data Invitation { list_id: Text, first: Invitee, second: Invitee }

Invitation is backend.Change {
  fn save(self, user: User, edit db: State, edit tx: Tx) -> Text {
    questionnaire = access.own_list(db, user, @list_id).questionnaire
    if not questionnaire.forces_a_no() { fail calls.invalid(questionnaire.why_too_short()) }

    first = seat_for(edit db, edit tx, @first)
    second = seat_for(edit db, edit tx, @second)
    if first.person_id == second.person_id {
      fail calls.invalid("A pair needs two different email addresses.")
    }

    pair = Pair { list_id: @list_id, first, second, invited_at: tx.now }
    access.check_may_facilitate(user, pair)
    if db.pairs.find(it => it.list_and_people, pair.list_and_people()) is some((_, earlier)) {
      advice = if earlier.is_withdrawn { " Restore that invitation instead." } else { "" }
      fail calls.invalid("These two have already been invited to this list.{advice}")
    }

    id = tx.new_id()
    db.pairs.insert(id, pair)
    id
  }
}

fn seat_for(edit db: State, edit tx: Tx, invitee: Invitee) -> Seat {
  address: Text = "{invitee.email}"
  member = tx.members.by_name(address) else add_newcomer(edit db, edit tx, invitee.name, address)
  if member.disabled {
    fail calls.invalid("The account for {address} has been disabled.")
  }

  Seat { person_id: member.id, name: invitee.name, email: address }
}

// They're mailed a link to choose a password, so the facilitator can never sign in as them.
fn add_newcomer(edit db: State, edit tx: Tx, name: UserName, address: Str) -> members.Member {
  member = password_reset.invite(edit tx, address, members.allowed_by_app(), database)
  db.names.put(member.id, name)
  member
}
