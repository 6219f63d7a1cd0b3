import calls { Seen }
import test_tabs { css }
import server/scenarios { wait }
import ../share/ideas { Questionnaire }
import ./forms
import ./helpers {
  Cast, at_once, create_list, facilitator, fill, finish, form_of, hand, housemates, invited_to,
  inviting, marks_in, opened_flat, play, play_on_loose_limits, press, repeated, sealing, short_list,
  signed_in, withdrawing,
}
import ./pairs

fn pets() -> Questionnaire {
  short_list([" foster a CAT ", "Foster a kitten", "Buy a piano"])
}

fn the_copy() -> Questionnaire { Questionnaire { ..housemates(), title: "The copy" } }

// Ann and Bo are on "New housemates", and on a copy of it. The text is the second pair's id.
fn on_list_and_copy() -> (Cast, Text) {
  cast = invited_to(housemates())
  second = cast.fay.send(inviting(create_list(cast.fay, the_copy()), "Ann", "Bo"))
  (cast, second)
}

const all_no = "nnnnnnnnnnnnnn"

test "an idea is a repeat once you've sealed it with the same partner" with scenarios {
  play(() => {
    Cast { fay, ann, bo, list_id, id: first } = invited_to(housemates())
    copy_id = create_list(fay, the_copy())
    second = fay.send(inviting(copy_id, "Ann", "Bo"))
    letters = each(all_no, "yyyywwwwnnnnnn")
    fill(bo, first, letters)
    for person in [ann, bo] {
      expect repeated(person, first).is_empty() and repeated(person, second).is_empty()
    }

    bo.send(sealing(first, letters))
    expect repeated(bo, second).size == 14 and repeated(bo, first).is_empty()
    expect repeated(ann, second).is_empty()
    expect repeated(bo, fay.send(inviting(copy_id, "Bo", "Cy"))).is_empty()

    fay.send(withdrawing(fay, list_id, first))
    expect repeated(bo, second).size == 14
    fay.send(Server.pairs.restore(first))
    finish(ann, first, all_no)
    expect repeated(ann, second).size == 14

    // It blocks nothing.
    finish(bo, second, letters)
    expect repeated(bo, second).is_empty()
  })
}

test "a repeat is found on any facilitator's list, whatever its case and spaces" with scenarios {
  play(() => {
    ((Cast { bo, id: first, .. }, _), gus) = (on_list_and_copy(), facilitator("Gus"))
    finish(bo, first, all_no)
    id = gus.send(inviting(create_list(gus, pets()), "Bo", "Ann"))
    expect repeated(bo, id) == [" foster a CAT "]

    finish(bo, id, "nnn")
    more = short_list(["Buy a piano", "Buy a boat", "Pay for a cleaner", "Foster a cat"])
    expect repeated(bo, gus.send(inviting(create_list(gus, more), "Ann", "Bo")))
      == ["Buy a piano", "Pay for a cleaner", "Foster a cat"]
  })
}

test "an added idea can be a repeat, and once sealed it makes later ones repeats" with scenarios {
  play(() => {
    (Cast { ann, bo, id, .. }, gus) = (opened_flat(), facilitator("Gus"))
    finish(ann, id, "wynnnnwny")
    finish(bo, id, "yynnnnwnw")
    list = Questionnaire { ..short_list(["Sauna", "Boat", "bees"]), additions: 1 }
    later = gus.send(inviting(create_list(gus, list), "Ann", "Bo"))
    hand(bo, later, ["LODGER"])
    for person in [copy ann, copy bo] {
      expect person.send(Server.forms.one(later)).repeats.is_empty()
    }

    hand(ann, later, [])
    for person in [ann, copy bo] {
      expect form_of(person, later) == ["bees", "Boat", "LODGER", "Sauna"]
      expect repeated(person, later) == ["bees", "LODGER"]
    }

    plain = create_list(gus, short_list(["Allotment", "Yurt", "Sauna"]))
    expect repeated(bo, gus.send(inviting(plain, "Ann", "Bo"))) == ["Allotment"]
  })
}

test "case and spaces are ignored in any script, but accents aren't" {
  earlier = short_list(["Été à Paris", "Кошка", "Café", "A cat"])
  later = short_list(["éTÉ À paris\u{a0}", "\u{3000}КОШКА", "Cafe\u{301}", "Cafe", "A  cat"])
  expect found_on([Frozen.of(earlier)], later.ideas) == [true, true, true, false, true]
}

test "a form that was sealed under an earlier build counts" with scenarios {
  play_on_loose_limits(() => {
    fay = signed_in("fay")
    list_id = create_list(fay, short_list(["Piano", "Camping", "Skiing"]))
    id = fay.send(inviting(list_id, "Ann", "Bo"))
    expect repeated(signed_in("ann"), id) == ["Piano", "Camping"]
    expect repeated(signed_in("bo"), id) == ["Camping"]
  })
}

test "of two seals at once, the later isn't saved until its repeats have been shown"
    with scenarios {
  play(() => {
    (Cast { bo, id: first, .. }, second) = on_list_and_copy()
    both = [first, second]
    for id in both { bo.send(Server.forms.mark_rest_no(id)) }
    simulate(only: [], () => {
      (marks, no_repeats) = (Seen.of(marks_in(all_no)), Seen.of(some(List.filled(14, false))))
      replies = at_once(both.map(id => bo.new_call(Server.forms.seal(id, marks, no_repeats))))
      expect replies.count(reply => reply.status() == 200) == 1
      expect replies.count(reply => reply.contains("have become repeats")) == 1
    })
  })
}

// ## Through the page

test "repeats are tagged, and counted above the ideas and before the seal"
    with scenarios, test_tabs {
  play(() => {
    (Cast { ann, bo, id: first, .. }, second) = on_list_and_copy()
    finish(bo, first, all_no)
    (hers, his) = (ann.open_tab("/pairs/{second}"), bo.open_tab("/pairs/{second}"))
    warning = "14 ideas are repeats from a form that you've already sealed with this partner. Answering again can show them more of your marks."
    expect his.texts(css(".repeats")) == [warning]
    expect his.count(css(".idea .badge", text: "Asked before")) == 14
    expect hers.count(css(".repeats, .idea .badge")) == 0
    expect not his.screen().contains("New housemates")

    for tab in [hers, his] { press(tab, ["Say no to the 14 left", "Review and seal"]) }

    expect his.texts(css("dialog .repeats")) == [warning] and hers.count(css(".repeats")) == 0
    his.click("Seal my form")
    expect his.is_visible("Sealed. Now it's up to Ann.") and his.count(css(".repeats")) == 0
  })
}

test "only the repeat is tagged, and its facilitator is told nothing" with scenarios, test_tabs {
  play(() => {
    ((Cast { bo, id: first, .. }, _), gus) = (on_list_and_copy(), facilitator("Gus"))
    list_id = create_list(gus, pets())
    id = gus.send(inviting(list_id, "Bo", "Ann"))
    desk = gus.open_tab("/lists/{list_id}")
    earlier = desk.screen()
    finish(bo, first, all_no)

    tab = bo.open_tab("/pairs/{id}")
    expect tab.has_text(css(".repeats"), "1 idea is a repeat")
    expect tab.texts(css(".idea h3, .idea .badge"))
      == ["foster a CAT", "Asked before", "Foster a kitten", "Buy a piano"]
    desk.reload()
    expect desk.screen() == earlier
  })
}

test "a seal on the phone doesn't leave the laptop to seal a repeat unwarned"
    with scenarios, test_tabs {
  play(() => {
    (Cast { bo, id: first, .. }, second) = on_list_and_copy()
    laptop = bo.open_tab("/pairs/{second}")
    press(laptop, ["Say no to the 14 left", "Review and seal"])

    // The laptop hears of the other seal just before the press, or not until after it.
    if each(true, false) {
      laptop.hide()
      finish(bo, first, all_no)
      laptop.show()
      laptop.click("Seal my form")
    } else {
      laptop.set_network(:late_request(5s))
      laptop.click("Seal my form")
      finish(bo, first, all_no)
      laptop.set_network(:ok)
    }

    wait(30s)
    expect not bo.send(Server.forms.one(second)).is_sealed
    expect laptop.has_text(css("dialog"), "14 ideas are repeats")
    laptop.click("Seal my form")
    expect bo.send(Server.forms.one(second)).is_sealed
  })
}
