// Choosing a password by a mailed link, for someone who has forgotten theirs or has been invited.
import unicode
import server/backend { Password, Session }
import server/backend_password_reset
import ./account_mail
import ./renewals
import ./state { database }

// This succeeds whether or not the address has an account, so it can't be used to look for members.
export mutation send_link(edit session: Session, email: Text) by anyone {
  account_mail.check_can_send()
  address = unicode.trim(email)
  invitee = renewals.invitee_at(address)

  // Both calls are made for every address, so each request meets the same limit and does the same
  // work. Only one is told who it's for, so they get one mail.
  backend_password_reset.request(session, if invitee is none { address } else { "" }, database)
  renewals.request(invitee)
}

// A link works once. This signs the member out everywhere, and doesn't sign them in.
export mutation set_password(edit session: Session, code: Text, password: Password) by anyone {
  backend_password_reset.finish(session, code, password, database, (draft, member) => {
    draft.state.link_times.remove(member.id)
    draft.state.pending_roles.remove(member.id)
  })
}
