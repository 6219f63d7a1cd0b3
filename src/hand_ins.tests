import test_tabs { css }
import server/scenarios { TestClient, becomes_true, kill, start, wait }
import ./forms
import ./helpers {
  Cast, after_mail, at_once, create_list, fill, finish, flat_ideas, flat_list, form_of, hand,
  handing_in, house_rules, ideas_of, invited_to, inviting, joined, mail_to, opened_flat, play,
  press, sealing, signed_in, titles, withdrawing,
}
import ./lists
import ./pairs
import ./results

const nine: List<Text> = [
  "allotment",
  "Bees",
  "Cat|Fostered, for a month.",
  "Cleaner",
  "Dinners",
  "Garden",
  "Lodger",
  "Parties",
  "Piano",
]

// The replies to every query that a member may ask, and to their tries at marking and sealing.
fn all_given(person: TestClient, id: Str) -> List<Text> {
  [
    person.post_call(Server.forms.mine()),
    person.post_call(Server.forms.one(id)),
    person.post_call(Server.results.one(id)),
    person.post_call(Server.lists.mine()),
    person.post_call(Server.forms.mark(id, 5, :no)),
    person.post_call(Server.forms.mark(id, 6, :no)),
    person.post_call(sealing(id, "------")),
    person.post_call(Server.results.set_next_step(id, 0, Edit.of("", "Monday"))),
  ].map(reply => "{reply.status()} {reply.body}")
}

test "until both have handed in, neither gets the list's ideas or their number" with scenarios {
  play(() => {
    Cast { fay, ann, bo, list_id, id } = invited_to(flat_list(additions: 2))
    longer = create_list(fay, flat_list(lines: ["A", "B", "C", "D", "E", "F", "G"], additions: 2))
    other_id = fay.send(inviting(longer, "Ann", "Bo"))
    if each(false, true) {
      for pair_id in [id, other_id] { hand(ann, pair_id, ["Sauna"]) }
    }

    for person in [ann, bo] {
      expect all_given(person, id) == all_given(person, other_id) and form_of(person, id).is_empty()
      expect person.send(Server.forms.mine()).map(it => it.idea_count) == [0, 0]
      expect person.send(Server.lists.one(list_id)) fails e and e.kind is :forbidden
      for call in [Server.forms.mark(id, 0, :no), Server.forms.mark_rest_no(id), sealing(id, "")] {
        expect person.send(call) fails e and e.message.contains("once you've both handed in")
      }
    }
  })
}

test "the first to hand in can change their ideas, and their partner sees no sign" with scenarios {
  play(() => {
    Cast { ann, bo, id, .. } = invited_to(flat_list(additions: 2))
    earlier = all_given(bo, id)
    expect hand(ann, id, ["Sauna", "Lodger", "Bees"]) fails e
      and e.message.contains("up to 2 ideas")
    for (title, detail) in [(" ", ""), ("a".repeat(121), ""), ("a", "a".repeat(501))] {
      ideas = `[{"id": 0, "title": "TITLE", "detail": "DETAIL"}]`
        .replace("TITLE", title)
        .replace("DETAIL", detail)
      reply = ann.post(
        "/_calls/hand_ins/hand_in",
        "\{\"id\": \"{id}\", \"change\": \{\"was\": [], \"now\": {ideas}}}",
      )
      expect reply.status() == 400 and reply.contains("characters.")
    }

    expect ann.send(Server.forms.one(id)).handed_in is none
    hand(ann, id, ["Sauna"])
    hand(ann, id, ["Lodger", "Bees"], was: ["Sauna"])
    expect hand(ann, id, []) fails e and e.code == "changed_elsewhere"
    kill()
    start([])
    expect ann.send(Server.forms.one(id)).handed_in == ideas_of(["Lodger", "Bees"])
    expect all_given(bo, id) == earlier
  })
}

test "the second hand-in opens both forms for good" with scenarios {
  play(() => {
    Cast { ann, bo, id, .. } = opened_flat()
    kill()
    start([])
    for person in [ann, bo] {
      expect hand(person, id, ["Boat"]) fails e and e.message.contains("too late")
      expect form_of(person, id) == nine and person.send(Server.forms.one(id)).handed_in is none
    }
  })
}

// All that Ann is given from the invitation to the results, without the pair's id.
fn given_to_ann(list: [Str], from_bo: [Str]) -> List<Text> {
  var given = List<Text>()
  play(() => {
    Cast { ann, bo, id, .. } = invited_to(flat_list(lines: list, additions: 2))
    given += all_given(ann, id)
    hand(ann, id, ["Lodger", "Bees"])
    given += all_given(ann, id)
    since = after_mail()
    hand(bo, id, from_bo)
    given += all_given(ann, id)
    finish(ann, id, "wynnnnwny")
    finish(bo, id, "yynnnnwnw")
    wait(1m)
    given += all_given(ann, id) + mail_to("ann", since)
    given = given.map(text => text.replace(id, "ID"))
  })

  given
}

test "Ann is given just the same, whether an idea came from Bo or from the list" with scenarios {
  at = each(0, 3, 6)
  from_bo = given_to_ann(flat_ideas, ["allotment", " cat "])
  expect from_bo.any(text => text.contains("allotment"))
  expect given_to_ann(flat_ideas[..at] + ["allotment"] + flat_ideas[at..], []) == from_bo
}

test "an added idea is marked, revealed and planned, and never joins the list" with scenarios {
  play(() => {
    Cast { fay, ann, bo, list_id, id } = opened_flat()
    fill(ann, id, "-y------y")
    expect fill(ann, id, "--y------") fails e and e.message.starts_with("You have no yeses left")
    finish(ann, id, "wynnnnwny")
    finish(bo, id, "yynnnnwnw")
    for person in [copy ann, bo] {
      expect titles(person.send(Server.results.one(id))) == (["Bees"], ["allotment", "Piano"])
    }

    expect ann.send(Server.results.set_next_step(id, 1, Edit.of("", "Buy a veil"))) == "Buy a veil"
    expect ann.send(Server.results.set_next_step(id, 6, Edit.of("", "Advertise"))) fails e
      and e.kind is :invalid
    expect fay.send(Server.lists.one(list_id)) == flat_list(additions: 2)

    (cy, di) = (joined("Cy"), joined("Di"))
    theirs = fay.send(inviting(list_id, "Cy", "Di"))
    for person in [copy cy, di] { hand(person, theirs, []) }
    expect form_of(cy, theirs)
      == ["Cat|Fostered, for a month.", "Cleaner", "Dinners", "Garden", "Parties", "Piano"]
  })
}

test "an idea that's handed in twice becomes one, whoever wrote it and whoever was first"
    with scenarios {
  play(() => {
    Cast { ann, bo, id, .. } = invited_to(flat_list(additions: 2))
    (early, late) = if each(true, false) { (ann, bo) } else { (bo, ann) }
    (first, second, kept) = each(
      ("Bees|Two hives.", "BEES", "Bees|Two hives."),
      ("BEES", "Bees|Two hives.", "Bees|Two hives."),
      ("Bees", "BEES", "BEES"),
      ("BEES", "Bees", "BEES"),
    )

    hand(early, id, [first, first])
    hand(late, id, [second])
    for person in [early, late] {
      expect form_of(person, id) is [top, _, _, _, _, _, _] and top == kept
    }
  })
}

test "a change that's sent as the partner hands in is on both forms, or is refused" with scenarios {
  play(() => {
    Cast { ann, bo, id, .. } = invited_to(flat_list(additions: 2))
    hand(ann, id, ["Sauna"])
    simulate(only: [], () => {
      changing = ann.new_call(handing_in(id, ["Yurt"], was: ["Sauna"]))
      replies = at_once([changing, bo.new_call(handing_in(id, []))])
      expect replies[1].status() == 200 and replies[0].status() is 200 | 403
      expect form_of(ann, id) == form_of(bo, id)
      expect form_of(ann, id)[6..] == [if replies[0].status() == 200 { "Yurt" } else { "Sauna" }]
    })
  })
}

test "two people who hand in at once both get the form with all of their ideas" with scenarios {
  play(() => {
    Cast { ann, bo, id, .. } = invited_to(flat_list(additions: 2))
    simulate(only: [], () => {
      hers = ann.new_call(handing_in(id, ["Lodger", "Bees"]))
      replies = at_once([hers, bo.new_call(handing_in(id, ["allotment"]))])
      expect replies.all(reply => reply.status() == 200)
      expect form_of(ann, id) == nine and form_of(bo, id) == nine
    })
  })
}

test "withdrawing erases added ideas, unless someone has sealed" with scenarios {
  play(() => {
    Cast { fay, ann, bo, list_id, id } = invited_to(flat_list(additions: 2))
    hand(ann, id, ["Sauna"])
    if each(false, true) { hand(bo, id, ["Boat"]) }
    fay.send(withdrawing(fay, list_id, id))
    again = fay.send(inviting(list_id, "Ann", "Bo"))
    for person in [copy ann, copy bo] {
      expect person.send(Server.forms.mine()).map(it => it.stage) == [:to_hand_in]
    }

    hand(ann, again, ["Lodger", "Bees"])
    hand(bo, again, ["allotment"])
    finish(ann, again, "nynnnnnnn")
    earlier = [ann.send(Server.forms.one(again)), bo.send(Server.forms.one(again))]
    fay.send(withdrawing(fay, list_id, again))
    fay.send(Server.pairs.restore(again))
    expect [ann.send(Server.forms.one(again)), bo.send(Server.forms.one(again))] == earlier
    expect form_of(bo, again) == nine
  })
}

test "nobody hands in for another pair, or to a list with 0 to add" with scenarios {
  play(() => {
    if each(true, false) {
      Cast { fay, id, .. } = invited_to(flat_list(additions: 2))
      for outsider in [fay, joined("cy"), signed_in("admin")] {
        expect hand(outsider, id, []) fails e and e.kind is :not_found
      }
    } else {
      Cast { ann, id, .. } = invited_to(house_rules())
      expect hand(ann, id, []) fails e and e.kind is :forbidden
    }
  })
}

// ## Through the page

test "Ann hands in, changes her ideas and waits, and her form opens when Bo has none to add"
    with scenarios, test_tabs {
  play(() => {
    Cast { ann, bo, id, .. } = invited_to(flat_list(additions: 2))
    (hers, his, home) = (ann.open_tab("/pairs/{id}"), bo.open_tab("/pairs/{id}"), ann.open_tab("/"))
    expect home.texts(css(".tile .badge")) == ["Your turn to add ideas"]
    for words in ["Our flat", "Be bold.", "up to 2 ideas", "2 yeses and 2 willings"] {
      expect hers.screen().contains(words)
    }

    expect hers.has_text(css(".alert"), "Your partner will read these ideas, unsigned")
    expect hers.has_text(css(".alert"), "from its wording, or from having seen the list.")
    expect not hers.has_text(css("main"), "Piano") and not hers.has_text(css("main"), "6")
    earlier = his.screen()

    hers.click("Add an idea")
    hers.type("Idea 1", " ")
    hers.click("Hand in my ideas")
    hers.type("Idea 1", "Sauna")
    for field in ["Idea 1", "Detail of idea 1"] { hers.press_in(field, "enter") }
    expect ann.send(Server.forms.one(id)).handed_in is none
    hers.click("Hand in my ideas")
    expect hers.is_visible("Handed in. Now it's up to Bo.")
    expect hers.texts(css(".ideas span")) == ["Sauna"]
    expect becomes_true(5s, () => home.texts(css(".tile .badge")) == ["Handed in, and waiting"])

    press(hers, ["Change my ideas", "Remove idea 1", "Cancel", "Change my ideas", "Add another"])
    expect hers.value("Idea 1") == "Sauna" and not hers.is_visible("Add another")
    hers.type("Idea 1", "Lodger")
    hers.type("Idea 2", "Bees")
    hers.type("Detail of idea 2", "Two hives.")
    hers.click("Hand in my ideas")
    hers.reload()
    expect hers.texts(css(".ideas span")) == ["Lodger", "Bees"] and hers.is_visible("Two hives.")
    his.reload()
    expect his.screen() == earlier

    his.click("I have none to add")
    wait(5s)
    for tab in [hers, his] {
      expect tab.texts(css(".idea h3"))
        == ["Bees", "Cat", "Cleaner", "Dinners", "Garden", "Lodger", "Parties", "Piano"]
      expect tab.count(css(".idea .badge, .alert")) == 0
    }

    expect home.texts(css(".tile .badge")) == ["Your turn: 0 of 8 marked"]
  })
}

test "someone whose change comes too late is told so, and it isn't kept on their device"
    with scenarios, test_tabs {
  play(() => {
    Cast { ann, bo, id, .. } = invited_to(flat_list(additions: 2))
    hand(ann, id, ["Sauna"])
    tab = ann.open_tab("/pairs/{id}")
    tab.click("Change my ideas")
    tab.type("Idea 1", "Yurt")
    if each(false, true) {
      tab.set_network(:late_request(5s))
      tab.click("Hand in my ideas")
    }

    hand(bo, id, [])
    tab.set_network(:ok)
    wait(30s)
    expect tab.has_text(css("main"), "The forms opened while you were changing your ideas")
    expect tab.is_visible("Yes: Sauna") and not tab.is_visible("Yes: Yurt")
    tab.reload()
    expect not tab.screen().contains("Yurt")
  })
}

test "ideas are handed in once, whatever the network does" with scenarios, test_tabs {
  play(() => {
    Cast { ann, bo, id, .. } = invited_to(flat_list(additions: 2))
    is_second = each(false, true)
    if is_second { hand(bo, id, []) }
    tab = ann.open_tab("/pairs/{id}")
    tab.click("Add an idea")
    tab.type("Idea 1", "Sauna")
    tab.set_network(each(:lost_request(1), :lost_reply(1), :repeat(5s)))
    tab.click("Hand in my ideas")
    wait(45s)
    expect tab.is_visible(if is_second { "Yes: Sauna" } else { "Change my ideas" })
    expect tab.count(css(".alert")) == 0 and not tab.screen().contains("too late")
  })
}

test "the first screen puts a turn to add ideas ahead of a wait" with scenarios, test_tabs {
  play(() => {
    Cast { fay, ann, list_id, .. } = invited_to(flat_list(additions: 2))
    hand(ann, fay.send(inviting(list_id, "Ann", "Cy")), [])
    expect ann.open_tab("/").texts(css(".tile .badge"))
      == ["Your turn to add ideas", "Handed in, and waiting"]
  })
}

test "the facilitator's screen doesn't change as a pair hands in" with scenarios, test_tabs {
  play(() => {
    Cast { fay, ann, bo, list_id, id } = invited_to(flat_list(additions: 2))
    desk = fay.open_tab("/lists/{list_id}")
    earlier = desk.screen()
    for person in [ann, bo] {
      hand(person, id, ["Sauna"])
      desk.reload()
      expect desk.screen() == earlier
    }

    press(desk, ["Actions for Ann and Bo", "Withdraw"])
    expect desk.has_text(css("dialog"), "Any ideas that they've added")
  })
}
