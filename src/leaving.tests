import calls { Edit, ExportCall }
import server/scenarios { TestClient, anonymous, kill, start }
import ../share/ideas { AdditionLimit, Questionnaire }
import ./account { joined, signed_in }
import ./forms { fill, finish, marks_of }
import ./hand_ins { form_of, hand, open_list }
import ./invitations { House, inviting }
import ./lists { facilitator }
import ./main { play }
import ./matching { marks_in }
import ./results
import ./people

pub fn leaving_call(id: Str, has_seal: Bool = false) -> ExportCall<()> {
  Server.leaving.leave(id, Seen.of(has_seal))
}

pub fn leave_pair(person: TestClient, id: Str, has_seal: Bool = false) {
  person.send(leaving_call(id, has_seal: has_seal))
}

fn flat_list(pet: Str = "Cat", additions: AdditionLimit = 0) -> Questionnaire {
  Questionnaire {
    ..open_list(["Piano", "Garden", "Dinners", pet, "Parties", "Cleaner"]),
    additions,
  }
}

// Fay has invited Ann and Bo to "Our flat".
fn our_flat(additions: AdditionLimit = 0) -> House {
  (fay, ann, bo) = (facilitator("Fay"), joined("Ann"), joined("Bo"))
  list_id = fay.send(Server.lists.create(flat_list(additions: additions)))
  House { fay, ann, bo, list_id, id: fay.send(inviting(list_id, "Ann", "Bo")) }
}

fn swap_cat_for_dog(fay: TestClient, list_id: Str) {
  _ = fay.send(Server.lists.update(list_id, Edit.of(flat_list(), flat_list(pet: "Dog"))))
}

fn expect_gone(cast: House) {
  for person in [copy cast.ann, copy cast.bo] {
    expect person.send(Server.forms.mine()).is_empty()
    expect person.send(Server.forms.one(cast.id)) fails e and e.kind is :not_found
    expect fill(person, cast.id, "n-----") fails e and e.kind is :not_found
  }

  expect cast.fay.send(Server.pairs.on_list(cast.list_id)).is_empty()
  expect cast.fay.send(Server.lists.mine()).map(it => it.pair_count) == [0]
}

test "after one leaves, the list can change, and the same two start afresh" with scenarios {
  play(() => {
    cast = our_flat()
    House { fay, ann, bo, list_id, id } = cast
    fill(ann, id, "y-----")
    fill(bo, id, "---y--")
    leave_pair(if each(true, false) { ann } else { bo }, id)
    kill()
    start([])
    expect_gone(cast)

    swap_cat_for_dog(fay, list_id)
    again = fay.send(inviting(list_id, "Ann", "Bo"))
    for person in [ann, bo] {
      form = person.send(Server.forms.one(again))
      expect form.questionnaire == flat_list(pet: "Dog") and form.marks == marks_in("------")
      expect not form.repeats.has(true)
    }
  })
}

test "leaving erases added ideas, whoever leaves and whenever" with scenarios {
  play(() => {
    House { fay, ann, bo, list_id, id } = our_flat(additions: 1)
    hand(ann, id, ["Bees"])
    if each(false, true) { hand(bo, id, ["Sauna"]) }
    leave_pair(if each(true, false) { ann } else { bo }, id)

    again = fay.send(inviting(list_id, "Ann", "Bo"))
    for person in [copy ann, copy bo] {
      expect person.send(Server.forms.mine()).map(it => it.stage) == [:to_hand_in]
      hand(person, again, [])
    }

    for person in [ann, bo] {
      expect form_of(person, again) == ["Cat", "Cleaner", "Dinners", "Garden", "Parties", "Piano"]
    }
  })
}

test "only its two people leave a pair, and that changes no other" with scenarios {
  play(() => {
    (House { fay, ann, bo, list_id, id }, cy) = (our_flat(), joined("Cy"))
    with_cy = fay.send(inviting(list_id, "Ann", "Cy"))
    fill(ann, with_cy, "-y----")
    for outsider in [copy fay, cy, signed_in("admin")] {
      expect leave_pair(outsider, id) fails e and e.kind is :not_found
    }

    expect leave_pair(anonymous(), id) fails e and e.kind is :signed_out
    expect bo.send(Server.forms.mine()).size == 1

    leave_pair(ann, id)
    expect marks_of(ann, with_cy) == marks_in("-y----")
    expect fay.send(Server.pairs.on_list(list_id)).map(it => it.id) == [with_cy]
    expect swap_cat_for_dog(fay, list_id) fails e and e.message.contains("Make a copy")
  })
}

test "the last pair's leaving lets its list be deleted, and removes nobody's account"
    with scenarios {
  play(() => {
    House { fay, ann, list_id, id, .. } = our_flat()
    for pair_id in [id, fay.send(inviting(list_id, "Ann", "Cy"))] { leave_pair(ann, pair_id) }
    fay.send(Server.lists.delete(list_id, Seen.of(flat_list())))
    expect signed_in("admin").send(Server.people.list()).map(it => it.name).sorted()
      == ["Admin", "Ann", "Bo", "Cy", "Fay"]
  })
}

test "nobody leaves a pair that has its results" with scenarios {
  play(() => {
    House { ann, bo, id, .. } = our_flat()
    for person in [copy ann, copy bo] { finish(person, id, "ynnnnn") }
    _ = ann.send(Server.results.set_next_step(id, 0, Edit.of("", "Measure the hall")))
    for person in [copy ann, copy bo] {
      expect leave_pair(person, id, has_seal: each(true, false)) fails e
        and e.message.contains("too late")
    }

    for person in [ann, bo] {
      expect person.send(Server.results.one(id))?.double_yeses is some([shared])
        and shared.idea.title == "Piano"
        and shared.next_step == "Measure the hall"
    }
  })
}
