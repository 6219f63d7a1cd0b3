import tasks
import server/scenarios
import ./account { joined, signed_in }
import ./forms { fill, finish, sealing }
import ./invitations { House, house, inviting }
import ./main { play }

fn titles(found: Results?) -> (List<Text>, List<Text>)? {
  shown = try found
  (shown.double_yeses.map(it => Text(it.title)), shown.yes_and_willing.map(it => Text(it.title)))
}

test "there are no results until both have sealed, and then only for the pair" with scenarios {
  play(() => {
    House { fay, ann, bo, id, .. } = house()
    (early, late) = if each(true, false) { (ann, bo) } else { (bo, ann) }
    finish(early, id, "ywyywn")
    fill(late, id, "wyynwy")
    expect early.send(Server.results.one(id)) is none and late.send(Server.results.one(id)) is none

    late.send(sealing(id, "wyynwy"))
    expect titles(early.send(Server.results.one(id))) == (["Cat"], ["Dinners", "Garden"])
    expect late.send(Server.results.one(id)) == early.send(Server.results.one(id))
    for outsider in [fay, joined("cy"), signed_in("admin")] {
      expect outsider.send(Server.results.one(id)) fails e and e.kind is :not_found
    }
  })
}

test "someone who is in two pairs has separate results in each" with scenarios {
  play(() => {
    House { fay, ann, bo, list_id, id } = house()
    cy = joined("cy")
    with_cy = fay.send(inviting(list_id, "Cy", "Ann"))
    finish(ann, id, "yynnnn")
    finish(bo, id, "ynynnn")
    finish(cy, with_cy, "nyynnn")
    expect cy.send(Server.results.one(with_cy)) is none
    finish(ann, with_cy, "nnwnnn")
    expect titles(ann.send(Server.results.one(id))) == (["Dinners"], [])
    expect titles(ann.send(Server.results.one(with_cy))) == ([], ["Cat"])
  })
}

test "two people who seal at once both get their results" with scenarios {
  play(() => {
    simulate(only: [], () => {
      House { ann, bo, id, .. } = house()
      both = [ann, bo]
      for person in both { fill(person, id, "ynnnnn") }
      _ = tasks.map_index(2, i => both[i].post_call(sealing(id, "ynnnnn")))
      for person in both {
        expect titles(person.send(Server.results.one(id))) == (["Dinners"], [])
      }
    })
  })
}

test "a seal is saved once, even if the server crashes or its disk fails" with scenarios {
  play(() => {
    House { ann, bo, id, .. } = house()
    finish(ann, id, "ynnnnn")
    fill(bo, id, "wnnnnn")
    same_call = bo.with_header("idempotency-key", "the-seal")
    _ = simulate(() => same_call.post_call(sealing(id, "wnnnnn")))
    same_call.send(sealing(id, "wnnnnn"))
    expect titles(ann.send(Server.results.one(id))) == ([], ["Dinners"])
  })
}
