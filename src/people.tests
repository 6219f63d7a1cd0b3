import test_tabs { open_tab }
import server/scenarios { TestClient, anonymous, checkpoint }
import ./account { mailed_code, signed_in }
import ./forms { finish }
import ./invitations { House, house, inviting }
import ./main { play }
import ./pairs { withdrawing }
import ./people
import ./reset
import ./roles { Role }

// Returns someone whom the admin has invited, and their account's id.
pub fn invited(name: Str, role: Role = :member) -> (TestClient, Text) {
  (admin, since) = (signed_in("admin"), checkpoint())
  admin.send(Server.people.invite(name, "{name.lower_ascii()}@example.com", role))
  anonymous().send(Server.reset.set_password(mailed_code(name, since), "a-password"))
  (signed_in(name), id_of(admin, name))
}

pub fn id_of(staff: TestClient, name: Str) -> Text {
  everyone = staff.send(Server.people.list())
  copy (everyone.first_where(it => it.email.lower_ascii() == "{name.lower_ascii()}@example.com")
    else panic("not listed")).id
}

test "an admin invites a facilitator, demotes them, and disables them" with scenarios, test_tabs {
  play(() => {
    (office, since) = (signed_in("admin").open_tab("/account"), checkpoint())
    office.click("People")
    office.click("Add someone")
    office.type("Their name", "ann")
    office.type("Their email", "ann@example.com")
    office.type("Their role", "facilitator")
    office.click("Invite")
    anonymous().send(Server.reset.set_password(mailed_code("ann", since), "a-password"))

    ann = signed_in("ann")
    expect ann.send(Server.account.me()).is_facilitator
    for step in ["Change ann@example.com", "Make member"] { office.click(step) }
    expect not ann.send(Server.account.me()).is_facilitator
    for step in ["Change ann@example.com", "Disable"] { office.click(step) }
    expect ann.send(Server.people.list()) fails e and e.kind is :signed_out
  })
}

test "a facilitator can't list the accounts, give a role or disable anyone" with scenarios {
  play(() => {
    ((ann, _), _) = (invited("ann", :facilitator), invited("bo", :facilitator))
    inviting = Server.people.invite("cy", "cy@example.com", :facilitator)
    expect ann.send(inviting) fails e and e.kind is :forbidden
    expect ann.send(Server.people.list()) fails e and e.kind is :forbidden
    for person in signed_in("admin").send(Server.people.list()) {
      expect ann.send(Server.people.set_disabled(person.id, true)) fails e and e.kind is :forbidden
    }
  })
}

test "an admin can disable another, even the first, but not themselves" with scenarios {
  play(() => {
    ((ann, ann_id), first) = (invited("ann", :admin), signed_in("admin"))
    ann.send(Server.people.set_disabled(id_of(ann, "admin"), true))
    expect first.send(Server.people.list()) fails e and e.kind is :signed_out
    expect ann.send(Server.people.set_disabled(ann_id, true)) fails e and e.kind is :forbidden
  })
}

test "an invitee isn't deleted from under a partner who has sealed" with scenarios {
  play(() => {
    House { fay, ann, list_id, .. } = house()
    (admin, since) = (signed_in("admin"), checkpoint())
    id = fay.send(inviting(list_id, "Ann", "Cy"))
    finish(ann, id, "ynnnnnnnn")

    // A pair that's been set aside can come back.
    if each(false, true) { fay.send(withdrawing(fay, list_id, id)) }
    expect admin.send(Server.people.withdraw(id_of(admin, "cy"))) fails e
      and e.message.contains("in a pair")
    fay.send(Server.pairs.restore(id))

    anonymous().send(Server.reset.set_password(mailed_code("cy", since), "a-password"))
    finish(signed_in("cy"), id, "ynnnnnnnn")
  })
}

test "an invitee whose pair has been erased can be deleted, and then join" with scenarios {
  play(() => {
    House { fay, list_id, .. } = house()
    admin = signed_in("admin")
    fay.send(withdrawing(fay, list_id, fay.send(inviting(list_id, "Cy", "Ann"))))
    admin.send(Server.people.withdraw(id_of(admin, "cy")))
    expect account.joined("cy").send(Server.forms.mine()).is_empty()
  })
}
