// Which titles count as the same: on a merged form, as repeats, and on one list.
import server/scenarios { TestClient }
import ../share/ideas { AdditionLimit, Questionnaire }
import ./account { joined, signed_in }
import ./forms { finish, marks_of }
import ./hand_ins { form_of, hand, open_list }
import ./invitations { House, inviting }
import ./lists { facilitator }
import ./main { play, play_on_look_alikes }
import ./matching { marks_in }
import ./repeats { repeated }
import ./results { titles }

const our_six: [Str] = ["Piano", "Garden", "Dinners", "Mum's visits", "No pets", "Hens"]

fn creating(host: TestClient, lines: [Str], additions: AdditionLimit = 0) -> Text {
  host.send(Server.lists.create(Questionnaire { ..open_list(lines), additions }))
}

fn our_flat(additions: AdditionLimit = 0) -> House {
  (fay, ann, bo) = (facilitator("Fay"), joined("Ann"), joined("Bo"))
  list_id = creating(fay, our_six, additions: additions)
  House { fay, ann, bo, list_id, id: fay.send(inviting(list_id, "Ann", "Bo")) }
}

test "an added idea that's only typed differently isn't on the form twice" with scenarios {
  play(() => {
    House { ann, bo, id, .. } = our_flat(additions: 3)
    hand(ann, id, [])
    hand(bo, id, ["Mum’s visits", each("No\u{a0} pets", "No \u{a0}pets"), "Hens\u{200b}"])
    expect form_of(ann, id) == ["Dinners", "Garden", "Hens", "Mum's visits", "No pets", "Piano"]
  })
}

test "a missing space or apostrophe, or a full stop, makes another idea" with scenarios {
  play(() => {
    House { ann, bo, id, .. } = our_flat(additions: 3)
    hand(ann, id, [])
    hand(bo, id, ["Nopets", "Hens.", "Mums visits"])
    expect form_of(ann, id).size == 9
  })
}

test "a repeat that's typed differently is tagged, and shown as it was typed" with scenarios {
  play(() => {
    House { fay, ann, bo, id, .. } = our_flat()
    finish(ann, id, "nnnnnn")
    list_id = creating(fay, ["Hens\u{200b}", "Mum’s visits", "No  pets", "Sauna", "Bees", "Lodger"])
    later = fay.send(inviting(list_id, "Ann", "Bo"))
    expect repeated(ann, later) == ["Hens\u{200b}", "Mum’s visits", "No  pets"]
    expect repeated(bo, later).is_empty()
  })
}

test "a list that has a title in two spellings saves, but takes no new pair" with scenarios {
  play(() => {
    fay = facilitator()
    list_id = creating(fay, our_six + ["Mum’s visits"])
    expect fay.send(inviting(list_id, "Ann", "Bo")) fails e
      and e.message.contains("“Mum's visits” more than once")
  })
}

// ## Pairs that an earlier build saved

fn pair_on(person: TestClient, title: Str) -> Text {
  invited = person.send(Server.forms.mine())
  copy (invited.first_where(it => it.title == title) else panic("not invited")).id
}

test "a pair whose list has both spellings keeps them and its marks, and finishes" with scenarios {
  play_on_look_alikes(() => {
    (ann, bo) = (signed_in("ann"), signed_in("bo"))
    expect ann.send(Server.forms.mine()).map(it => it.title) == ["Opened", "Listed", "Waiting"]
    id = pair_on(ann, "Listed")
    expect form_of(ann, id) == ["Piano", "Mum's visits", "Mum’s visits"]
    expect marks_of(ann, id) == marks_in("--y") and marks_of(bo, id) == marks_in("-y-")
    finish(ann, id, "nny")
    finish(bo, id, "nyw")
    expect titles(bo.send(Server.results.one(id))) == ([], ["Mum’s visits"])
  })
}

test "a form that had opened keeps its ideas and order, and one that opens now has each once"
    with scenarios {
  play_on_look_alikes(() => {
    bo = signed_in("bo")
    expect form_of(bo, pair_on(bo, "Opened"))
      == ["Hens", "Mum's visits", "Mum’s visits", "No pets", "\u{200b}Bees"]
    id = pair_on(bo, "Waiting")
    hand(bo, id, [])
    expect form_of(bo, id) == ["Bees", "Mum's visits", "Piano"]
  })
}
