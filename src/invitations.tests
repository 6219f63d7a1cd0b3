import calls { Edit, ExportCall, Seen }
import tasks
import server/scenarios { TestClient, anonymous, checkpoint }
import ../share/ideas { Questionnaire }
import ./account { joined, mailed_code, signed_in }
import ./lists { facilitator, house_rules }
import ./main { play }
import ./reset
import ./people

pub fn inviting(list_id: Str, first: Str, second: Str) -> ExportCall<Text> {
  Server.invitations.invite(list_id, invitee(first), invitee(second))
}

pub fn invitee(name: Str) -> Invitee {
  Invitee { name, email: Email.read("{name}@example.com") else panic("not an address") }
}

// Most scenes start from this, in which Fay has invited Ann and Bo to `house_rules`.
pub data House { fay: TestClient, ann: TestClient, bo: TestClient, list_id: Text, id: Text }

pub fn house() -> House {
  (fay, ann, bo) = (facilitator("Fay"), joined("Ann"), joined("Bo"))
  list_id = fay.send(Server.lists.create(house_rules()))
  id = fay.send(inviting(list_id, "Ann", "Bo"))
  House { fay, ann, bo, list_id, id }
}

test "someone with no account is mailed a link to choose a password" with scenarios {
  play(() => {
    House { fay, list_id, .. } = house()
    since = checkpoint()
    _ = fay.send(inviting(list_id, "Ann", "Cy"))
    anonymous().send(Server.reset.set_password(mailed_code("cy", since), "a-password"))
    expect signed_in("cy").send(Server.account.me()).name == "Cy"
  })
}

test "a pair is two people, who answer a list once, and neither is its facilitator" with scenarios {
  play(() => {
    House { fay, list_id, .. } = house()
    expect fay.send(inviting(list_id, "Cy", "CY")) fails e and e.message.contains("two different")
    expect fay.send(inviting(list_id, "bo", "ANN")) fails e and e.message.contains("already")
    expect fay.send(inviting(list_id, "Fay", "Cy")) fails e and e.message.contains("your own list")
    expect fay.send(inviting(list_id, "Cy", "fay")) fails e and e.message.contains("your own list")

    // A refused invitation leaves no account behind.
    expect signed_in("admin").send(Server.people.list()).size == 4
  })
}

test "only a list's own facilitator invites to it" with scenarios {
  play(() => {
    House { ann, list_id, .. } = house()
    expect ann.send(inviting(list_id, "Cy", "Bo")) fails e and e.kind is :forbidden
    expect signed_in("admin").send(inviting(list_id, "Cy", "Bo")) fails e and e.kind is :not_found
  })
}

test "nobody is invited to a list on which they could welcome everything" with scenarios {
  play(() => {
    fay = facilitator()
    list_id = fay.send(Server.lists.create(Questionnaire { ..house_rules(), willings: 6 }))
    expect fay.send(inviting(list_id, "Ann", "Bo")) fails e
      and e.message.contains("at least 10 ideas")
  })
}

test "a list can't be edited or deleted once a pair is invited" with scenarios {
  play(() => {
    House { fay, list_id, .. } = house()
    change = Edit.of(house_rules(), Questionnaire { ..house_rules(), yeses: 1 })
    expect fay.send(Server.lists.update(list_id, change)) fails e
      and e.message.contains("Make a copy")
    expect fay.send(Server.lists.delete(list_id, Seen.of(house_rules()))) fails e
      and e.kind is :invalid
  })
}

test "two invitations for the same pair at once make one pair" with scenarios {
  play(() => {
    simulate(only: [], () => {
      House { fay, list_id, .. } = house()
      both = [inviting(list_id, "Cy", "Di"), inviting(list_id, "Di", "Cy")]
      replies = tasks.map_index(2, i => fay.post_call(both[i]))
      expect replies.count(reply => reply.status() == 200) == 1
      expect replies.count(reply => reply.contains("already been invited")) == 1
    })
  })
}
