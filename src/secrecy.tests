// Each test plays a scene twice, changing only a secret, and fails if any route, even one that's
// added later, then sends an outsider something different.
import calls { Edit }
import server/scenarios { anonymous }
import server/two_worlds
import ./account { joined, signed_in }
import ./forms { fill, finish, sealing }
import ./invitations { House, house, inviting }
import ./main { play }

test "until Ann seals, nobody can tell what she has marked, or that she has begun" with scenarios {
  set_time_limit(5m)
  two_worlds.run(play, worlds => {
    House { fay, ann, bo, list_id, id } = house()
    finish(bo, id, "yyywwnnnn")

    // Bo has finished with someone else too, so that every route has a call that works.
    (cy, with_cy) = (joined("Cy"), fay.send(inviting(list_id, "Bo", "Cy")))
    for person in [copy bo, cy] { finish(person, with_cy, "ynnnnnnnn") }
    _ = bo.send(Server.results.set_next_step(with_cy, 0, Edit.of("", "Monday")))

    admin = signed_in("admin")
    _ = worlds.secretly(owner: ann, outsiders: [bo, fay, admin, anonymous()], () => {
      fill(ann, id, "yw-------")
      ann.post_call(Server.forms.mark_rest_no(id))
    })

    for outsider in [bo, fay, admin, anonymous()] {
      expect outsider.send(Server.results.set_next_step(id, 0, Edit.of("", "Sunday"))) fails _
    }

    // These have no proof in mutation_secrecy.stet, and the calls that two_worlds makes up don't
    // get far enough into them.
    fay.send(Server.invitations.remind(id))
    expect fay.send(Server.invitations.remind(id)) fails e and e.kind is :invalid
    expect fay.send(inviting(list_id, "Ann", "Bo")) fails e and e.kind is :invalid
    _ = fay.send(inviting(list_id, "Ann", "Di"))
    fay.send(Server.lists.add_samples())
  })
}

test "Bo can't tell what Ann said to the ideas that they don't share" with scenarios {
  set_time_limit(5m)
  two_worlds.run(play, worlds => {
    House { ann, bo, id, .. } = house()
    finish(bo, id, "ywwnnnnnn")
    _ = worlds.secretly_either(
      owner: ann,
      outsiders: [bo],
      () => {
        fill(ann, id, "ywwyynnnn")
        ann.post_call(sealing(id, "ywwyynnnn"))
      },
      () => {
        fill(ann, id, "ynnnnwnnn")
        ann.post_call(sealing(id, "ynnnnwnnn"))
      },
    )
  })
}

test "the facilitator and the admin can't tell whether a pair shares or plans anything"
    with scenarios {
  set_time_limit(5m)
  two_worlds.run(play, worlds => {
    House { fay, ann, bo, id, .. } = house()
    finish(bo, id, "yyywwnnnn")
    _ = worlds.secretly_either(
      owner: ann,
      outsiders: [fay, signed_in("admin")],
      () => {
        finish(ann, id, "yyywwnnnn")
        ann.post_call(Server.results.set_next_step(id, 0, Edit.of("", "Sunday")))
      },
      () => {
        fill(ann, id, "nnnnnnnnn")
        ann.post_call(sealing(id, "nnnnnnnnn"))
      },
    )
  })
}
