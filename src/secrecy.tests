// Each test plays a scene twice, changing only a secret, and fails if any route, even one that's
// added later, then sends an outsider something different.
import calls { Edit, Seen }
import server/scenarios { TestClient, anonymous }
import server/two_worlds
import ./forms
import ./helpers {
  Cast, create_list, fill, finish, flat_list, hand, handing_in, house_rules, invited_to, inviting,
  joined, play, sealing, signed_in,
}
import ./invitations
import ./lists
import ./results

// two_worlds can't make up the arguments of these. Only those on the spare list are allowed.
fn try_edits(outsiders: [TestClient], list_id: Str, id: Str) {
  for outsider in outsiders {
    expect outsider.send(
      Server.lists.update(list_id, Edit.of(house_rules(), house_rules()))
    ) fails _
    expect outsider.send(Server.results.set_next_step(id, 8, Edit.of("", "Sunday"))) fails _
    expect hand(outsider, id, ["Boat", "Sauna", "Yurt"]) fails _
    if not outsider.send(Server.lists.mine()).is_empty() {
      spare_id = create_list(outsider, house_rules())
      _ = outsider.send(Server.lists.update(spare_id, Edit.of(house_rules(), house_rules())))
      outsider.send(Server.lists.delete(spare_id, Seen.of(house_rules())))
    }
  }
}

test "until Ann seals, nobody can tell what she has marked, or that she has begun" with scenarios {
  set_time_limit(5m)
  two_worlds.run(play, worlds => {
    Cast { fay, ann, bo, list_id, id } = invited_to(house_rules())
    finish(bo, id, "yyywwnnnn")

    // Bo has finished with someone else too, so that every route has a call that works.
    (cy, with_cy) = (joined("Cy"), fay.send(inviting(list_id, "Bo", "Cy")))
    for person in [copy bo, cy] { finish(person, with_cy, "ynnnnnnnn") }
    _ = bo.send(Server.results.set_next_step(with_cy, 0, Edit.of("", "Monday")))

    admin = signed_in("admin")
    _ = worlds.secretly(owner: ann, outsiders: [bo, fay, admin, anonymous()], () => {
      fill(ann, id, "yw-------")
      ann.post_call(Server.forms.mark_rest_no(id))
    })

    for outsider in [bo, fay, admin, anonymous()] {
      expect outsider.send(Server.results.set_next_step(id, 0, Edit.of("", "Sunday"))) fails _
    }

    try_edits([copy bo, copy fay, signed_in("admin")], list_id, id)

    // These have no proof in mutation_secrecy.stet, and the calls that two_worlds makes up don't
    // get far enough into them.
    fay.send(Server.invitations.remind(id))
    expect fay.send(Server.invitations.remind(id)) fails e and e.kind is :invalid
    expect fay.send(inviting(list_id, "Ann", "Bo")) fails e and e.kind is :invalid
    _ = fay.send(inviting(list_id, "Ann", "Di"))
    fay.send(Server.lists.add_samples())
  })
}

test "Bo can't tell what Ann said to the ideas that they don't share" with scenarios {
  set_time_limit(5m)
  two_worlds.run(play, worlds => {
    Cast { ann, bo, list_id, id, .. } = invited_to(house_rules())
    finish(bo, id, "ywwnnnnnn")
    _ = worlds.secretly_either(
      owner: ann,
      outsiders: [bo],
      () => {
        fill(ann, id, "ywwyynnnn")
        ann.post_call(sealing(id, "ywwyynnnn"))
      },
      () => {
        fill(ann, id, "ynnnnwnnn")
        ann.post_call(sealing(id, "ynnnnwnnn"))
      },
    )

    try_edits([bo], list_id, id)
  })
}

test "the facilitator and the admin can't tell whether a pair shares or plans anything"
    with scenarios {
  set_time_limit(5m)
  two_worlds.run(play, worlds => {
    Cast { fay, ann, bo, list_id, id } = invited_to(house_rules())
    finish(bo, id, "yyywwnnnn")
    _ = worlds.secretly_either(
      owner: ann,
      outsiders: [fay, signed_in("admin")],
      () => {
        finish(ann, id, "yyywwnnnn")
        ann.post_call(Server.results.set_next_step(id, 0, Edit.of("", "Sunday")))
      },
      () => {
        fill(ann, id, "nnnnnnnnn")
        ann.post_call(sealing(id, "nnnnnnnnn"))
      },
    )

    try_edits([fay, signed_in("admin")], list_id, id)
  })
}

test "until Bo hands in, nobody can tell that Ann has" with scenarios {
  set_time_limit(5m)

  // Bo's own hand-in is meant to tell, since it opens the forms.
  two_worlds.run(
    play,
    worlds => {
      Cast { fay, ann, bo, list_id, id } = invited_to(flat_list(additions: 2))

      // Bo has finished with someone else, so that every route has a call that works.
      (cy, other_list) = (joined("Cy"), create_list(fay, house_rules()))
      with_cy = fay.send(inviting(other_list, "Bo", "Cy"))
      for person in [copy bo, cy] { finish(person, with_cy, "ynnnnnnnn") }
      _ = bo.send(Server.results.set_next_step(with_cy, 0, Edit.of("", "Monday")))

      outsiders = [bo, copy fay, signed_in("admin")]
      _ = worlds.secretly(owner: ann, outsiders: outsiders, () => ann.post_call(handing_in(id, [
        "Sauna",
      ])))
      try_edits(outsiders, list_id, id)
      fay.send(Server.invitations.remind(id))
    },
    except: ["POST /_calls/hand_ins/hand_in"],
  )
}

test "nobody outside a pair can tell that they've handed in, or what" with scenarios {
  set_time_limit(5m)
  two_worlds.run(play, worlds => {
    Cast { fay, ann, bo, list_id, id } = invited_to(flat_list(additions: 2))
    (cy, admin) = (joined("Cy"), signed_in("admin"))
    with_cy = fay.send(inviting(list_id, "Ann", "Cy"))
    hand(ann, with_cy, ["Boat"])
    _ = worlds.secretly(owner: ann, outsiders: [cy, fay, admin], () => {
      hand(bo, id, ["allotment"])
      ann.post_call(handing_in(id, ["Lodger", "Bees"]))
    })

    try_edits([copy cy, copy fay, admin], list_id, id)
    hand(cy, with_cy, ["bees"])
    fay.send(Server.invitations.remind(id))
  })
}
