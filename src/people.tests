import calls { ExportCall }
import test_tabs
import server/scenarios { TestClient, anonymous, checkpoint, kill, start }
import ./account
import ./forms
import ./helpers {
  Cast, at_once, choose_password, finish, flat_list, house_rules, id_of, invited, invited_to,
  inviting, joined, leave_pair, mailed_code, play, play_on_look_alikes, press, signed_in, titles,
  withdrawing,
}
import ./invitations
import ./pairs
import ./people
import ./reset
import ./results
import ./roles { Role }

test "an admin invites a facilitator, demotes them, and disables them" with scenarios, test_tabs {
  play(() => {
    (office, since) = (signed_in("admin").open_tab("/account"), checkpoint())
    office.click("People")
    office.click("Add someone")
    office.type("Their name", "ann")
    office.type("Their email", "ann@example.com")
    office.type("Their role", "facilitator")
    office.click("Invite")
    choose_password("ann", since)

    ann = signed_in("ann")
    expect ann.send(Server.account.me()).is_facilitator
    press(office, ["Change ann@example.com", "Make member"])
    expect not ann.send(Server.account.me()).is_facilitator
    press(office, ["Change ann@example.com", "Disable"])
    expect ann.send(Server.people.list()) fails e and e.kind is :signed_out
  })
}

test "a facilitator can't list the accounts, give a role or disable anyone" with scenarios {
  play(() => {
    ((ann, _), _) = (invited("ann", :facilitator), invited("bo", :facilitator))
    inviting = Server.people.invite("cy", "cy@example.com", :facilitator)
    expect ann.send(inviting) fails e and e.kind is :forbidden
    expect ann.send(Server.people.list()) fails e and e.kind is :forbidden
    for person in signed_in("admin").send(Server.people.list()) {
      expect ann.send(Server.people.set_disabled(person.id, true)) fails e and e.kind is :forbidden
    }
  })
}

test "an admin can disable another, even the first, but not themselves" with scenarios {
  play(() => {
    ((ann, ann_id), first) = (invited("ann", :admin), signed_in("admin"))
    ann.send(Server.people.set_disabled(id_of(ann, "admin"), true))
    expect first.send(Server.people.list()) fails e and e.kind is :signed_out
    expect ann.send(Server.people.set_disabled(ann_id, true)) fails e and e.kind is :forbidden
  })
}

test "an invitee isn't deleted from under a partner who has sealed" with scenarios {
  play(() => {
    Cast { fay, ann, list_id, .. } = invited_to(house_rules())
    (admin, since) = (signed_in("admin"), checkpoint())
    id = fay.send(inviting(list_id, "Ann", "Cy"))
    finish(ann, id, "ynnnnnnnn")

    // A withdrawn pair can come back.
    if each(false, true) { fay.send(withdrawing(fay, list_id, id)) }
    expect admin.send(Server.people.withdraw(id_of(admin, "cy"))) fails e
      and e.message.contains("in a pair")
    fay.send(Server.pairs.restore(id))

    choose_password("cy", since)
    finish(signed_in("cy"), id, "ynnnnnnnn")
  })
}

test "an invitee whose pair has been erased can be deleted, and then join" with scenarios {
  play(() => {
    Cast { fay, list_id, .. } = invited_to(house_rules())
    admin = signed_in("admin")
    fay.send(withdrawing(fay, list_id, fay.send(inviting(list_id, "Cy", "Ann"))))
    admin.send(Server.people.withdraw(id_of(admin, "cy")))
    expect joined("cy").send(Server.forms.mine()).is_empty()
  })
}

test "an invitee whose partner has left can be deleted, unless she had sealed" with scenarios {
  play(() => {
    (Cast { fay, ann, list_id, .. }, admin) = (invited_to(flat_list()), signed_in("admin"))
    with_cy = fay.send(inviting(list_id, "Ann", "Cy"))
    with_di = fay.send(inviting(list_id, "Ann", "Di"))
    leave_pair(ann, with_cy)
    admin.send(Server.people.withdraw(id_of(admin, "cy")))

    finish(ann, with_di, "nnnnnn")
    leave_pair(ann, with_di, has_seal: true)
    expect admin.send(Server.people.withdraw(id_of(admin, "di"))) fails e
      and e.message.starts_with("They're in a pair")
  })
}

test "someone who is disabled can't leave, and both get the results" with scenarios {
  play(() => {
    (Cast { ann, bo, id, .. }, admin) = (invited_to(flat_list()), signed_in("admin"))
    finish(ann, id, "ynnnnn")
    admin.send(Server.people.set_disabled(id_of(admin, "ann"), true))
    expect leave_pair(ann, id, has_seal: true) fails e and e.kind is :signed_out

    finish(bo, id, "ynnnnn")
    expect titles(bo.send(Server.results.one(id))) == (["Piano"], [])
    admin.send(Server.people.set_disabled(id_of(admin, "ann"), false))
    expect signed_in("ann").send(Server.results.one(id)) == bo.send(Server.results.one(id))
  })
}

test "a pair carries on while its facilitator is only a member" with scenarios {
  play(() => {
    (Cast { fay, ann, bo, list_id, id }, admin) = (invited_to(flat_list()), signed_in("admin"))
    admin.send(Server.people.set_role(id_of(admin, "fay"), :member))
    expect fay.send(Server.invitations.remind(id)) fails e
      and e.message.starts_with("Only a facilitator can do that.")

    finish(ann, id, "ynnnnn")
    finish(bo, id, "wnnnnn")
    for person in [ann, bo] {
      expect titles(person.send(Server.results.one(id))) == ([], ["Piano"])
    }

    admin.send(Server.people.set_role(id_of(admin, "fay"), :facilitator))
    expect fay.send(Server.pairs.on_list(list_id)).map(it => it.status) == [:finished]
  })
}

// ## Roles that nobody has taken up

fn adding(name: Str, role: Role) -> ExportCall<()> {
  Server.people.invite(name, "{name}@example.com", role)
}

fn roles_of(admin: TestClient, names: [Str]) -> List<Role> {
  everyone = admin.send(Server.people.list())
  names.map(name => everyone.first_where(it => it.name == name)?.role else panic("not listed"))
}

fn removing(id: Str) -> ExportCall<()> {
  each(
    Server.people.set_disabled(id, true),
    Server.people.set_role(id, :facilitator),
    Server.people.set_role(id, :member),
  )
}

test "the roles that an admin gave end with his own, unless they're in use" with scenarios {
  play(() => {
    (fay, al, since) = (signed_in("admin"), joined("al"), checkpoint())
    al_id = id_of(fay, "al")
    fay.send(Server.people.set_role(al_id, :admin))
    al.send(adding("di", :admin))
    for name in ["ed", "flo", "gus"] { al.send(adding(name, :facilitator)) }
    choose_password("flo", since)
    fay.send(Server.people.set_role(id_of(fay, "gus"), :admin))
    for name in ["di", "ed"] { _ = mailed_code(name, since) }
    kill()
    start([])

    fay.send(removing(al_id))
    names: [Str] = ["di", "ed", "flo", "gus"]
    expect roles_of(fay, names) == [:member, :member, :facilitator, :admin]
    fay.send(Server.people.set_disabled(al_id, false))
    fay.send(Server.people.set_role(al_id, :admin))
    for name in ["di", "ed"] {
      choose_password(name, since)
      expect not signed_in(name).send(Server.account.me()).is_facilitator
    }

    expect roles_of(fay, names) == [:member, :member, :facilitator, :admin]
  })
}

test "an admin who invites someone just as he's removed leaves no role behind" with scenarios {
  play(() => {
    (fay, (al, al_id)) = (signed_in("admin"), invited("al", :admin))
    both = [fay.new_call(removing(al_id)), al.new_call(adding("di", :admin))]
    simulate(only: [], () => {
      replies = at_once(both)
      expect replies[0].status() == 200 and replies[1].status() is 200 | 401 | 403
      expect fay.send(Server.people.list())
          .filter(it => it.role is :admin and not it.is_disabled)
          .map(it => it.name)
        == ["Admin"]
    })
  })
}

test "a role that an earlier build gave stays, until it's set again" with scenarios {
  play_on_look_alikes(() => {
    (fay, since) = (signed_in("fay"), checkpoint())
    anonymous().send(Server.reset.send_link("al@example.com"))
    choose_password("al", since)
    is_set_again = each(false, true)
    if is_set_again {
      signed_in("al").send(Server.people.set_role(id_of(fay, "di"), :facilitator))
    }

    fay.send(Server.people.set_disabled(id_of(fay, "al"), true))
    expect roles_of(fay, ["Di"]) == if is_set_again { [Role.member] } else { [Role.admin] }
  })
}
