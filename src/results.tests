import test_tabs { css }
import server/scenarios { becomes_true, wait }
import ./forms
import ./helpers {
  Cast, at_once, fill, finish, flat_list, house_rules, housemates, invited_to, inviting, joined,
  play, play_on_loose_limits, play_on_two_cats, press, sealing, signed_in, titles, withdrawing,
}
import ./invitations
import ./lists
import ./pairs

test "there are no results until both have sealed, and then only for the pair" with scenarios {
  play(() => {
    Cast { fay, ann, bo, id, .. } = invited_to(house_rules())
    (early, late) = if each(true, false) { (ann, bo) } else { (bo, ann) }
    finish(early, id, "ywyywnnnn")
    fill(late, id, "wyynwynnn")
    expect early.send(Server.results.one(id)) is none and late.send(Server.results.one(id)) is none

    late.send(sealing(id, "wyynwynnn"))
    expect titles(early.send(Server.results.one(id))) == (["Cat"], ["Dinners", "Garden"])
    expect late.send(Server.results.one(id)) == early.send(Server.results.one(id))
    for outsider in [fay, joined("cy"), signed_in("admin")] {
      expect outsider.send(Server.results.one(id)) fails e and e.kind is :not_found
    }
  })
}

test "someone who is in two pairs has separate results in each" with scenarios {
  play(() => {
    Cast { fay, ann, bo, list_id, id } = invited_to(house_rules())
    cy = joined("cy")
    with_cy = fay.send(inviting(list_id, "Cy", "Ann"))
    finish(ann, id, "yynnnnnnn")
    finish(bo, id, "ynynnnnnn")
    finish(cy, with_cy, "nyynnnnnn")
    expect cy.send(Server.results.one(with_cy)) is none
    finish(ann, with_cy, "nnwnnnnnn")
    expect titles(ann.send(Server.results.one(id))) == (["Dinners"], [])
    expect titles(ann.send(Server.results.one(with_cy))) == ([], ["Cat"])
  })
}

test "two people who seal at once both get their results" with scenarios {
  play(() => {
    simulate(only: [], () => {
      Cast { ann, bo, id, .. } = invited_to(house_rules())
      both = [ann, bo]
      for person in both { fill(person, id, "ynnnnnnnn") }
      _ = at_once(both.map(person => person.new_call(sealing(id, "ynnnnnnnn"))))
      for person in both {
        expect titles(person.send(Server.results.one(id))) == (["Dinners"], [])
      }
    })
  })
}

test "a seal is saved once, even if the server crashes or its disk fails" with scenarios {
  set_time_limit(5m)
  play(() => {
    Cast { ann, bo, id, .. } = invited_to(house_rules())
    finish(ann, id, "ynnnnnnnn")
    fill(bo, id, "wnnnnnnnn")
    same_call = bo.with_header("idempotency-key", "the-seal")
    _ = simulate(() => same_call.post_call(sealing(id, "wnnnnnnnn")))
    same_call.send(sealing(id, "wnnnnnnnn"))
    expect titles(ann.send(Server.results.one(id))) == ([], ["Dinners"])
  })
}

test "pairs that an earlier build saved carry on under their own limits" with scenarios {
  play_on_loose_limits(() => {
    (fay, ann, bo) = (signed_in("fay"), signed_in("ann"), signed_in("bo"))
    trip = bo.send(Server.results.one(bo.send(Server.forms.mine())[1].id)) else panic("no results")
    expect trip.double_yeses is [camping] and camping.next_step == "Buy a tent"

    list_id = fay.send(Server.lists.mine())[0].id
    id = fay.send(Server.pairs.on_list(list_id))[0].id
    fay.send(Server.pairs.restore(id))
    fay.send(withdrawing(fay, list_id, id))
    fay.send(Server.pairs.restore(id))
    fay.send(Server.invitations.remind(id))
    finish(bo, id, "wyynwy")
    for person in [ann, bo] {
      expect titles(person.send(Server.results.one(id))) == (["Cat"], ["Dinners", "Garden"])
    }
  })
}

test "a half-marked form that an earlier build saved keeps its order, and both its cats"
    with scenarios, test_tabs {
  play_on_two_cats(() => {
    (ann, bo) = (signed_in("ann"), signed_in("bo"))
    id = bo.send(Server.forms.mine())[0].id
    tab = bo.open_tab("/pairs/{id}")
    expect tab.texts(css(".idea h3, [aria-pressed=true]"))
      == ["Piano", "Yes", "Cat", "Cat", "Willing"]
    press(tab, ["Say no to the 1 left", "Review and seal", "Seal my form"])
    for person in [ann, bo] {
      expect titles(person.send(Server.results.one(id))) == ([], ["Piano", "Cat"])
    }
  })
}

// ## Through the page

test "Ann seals and waits, and sees the double yeses first once Bo has sealed"
    with scenarios, test_tabs {
  play(() => {
    Cast { fay, ann, bo, list_id, id } = invited_to(house_rules())
    fill(ann, id, "ywyywnnnn")
    (tab, desk) = (ann.open_tab("/pairs/{id}"), fay.open_tab("/lists/{list_id}"))
    tab.click("Review and seal")
    expect tab.texts(css("dialog dt, dialog dd p"))
      == ["Yes", "Dinners", "Cat", "Parties", "Willing", "Garden", "Cleaner", "No", "4 ideas"]
    tab.click("Seal my form")
    expect tab.is_visible("Sealed. Now it's up to Bo.") and not tab.is_visible("Yes: Cat")
    expect becomes_true(2s, () => desk.texts(css(".person > div")) == ["Ann Sealed", "Bo Not yet"])
    expect desk.texts(css("td .status")) == ["Answering"]

    finish(bo, id, "wyynwynnn")
    expect becomes_true(2s, () => tab.is_visible("You and Bo share 3 ideas"))
    expect tab.texts(css("section h2, section h3"))
      == ["You both said yes", "Cat", "One said yes, and the other is willing", "Dinners", "Garden"]
    expect not tab.is_visible("Parties")
    expect becomes_true(2s, () => desk.texts(css("td .status")) == ["Finished"])
    desk.click("Home")
    expect desk.is_visible("1 of 1 pair finished")
  })
}

test "the example in README.md gives the results that it says" with scenarios, test_tabs {
  play(() => {
    Cast { ann, bo, id, .. } = invited_to(housemates())
    (hers, his) = (ann.open_tab("/"), bo.open_tab("/"))
    for (tab, for_cleaner) in [(hers, "Yes"), (his, "Willing")] {
      tab.click(css("h3", text: "New housemates"))
      press(tab, ["Yes: Foster a cat", "Willing: Grow herbs and tomatoes"])
      tab.click("{for_cleaner}: Pay for a cleaner")
      press(tab, ["Say no to the 11 left", "Review and seal", "Seal my form"])
    }

    expect his.is_visible("You and Ann share 2 ideas")
    for tab in [his, ann.open_tab("/pairs/{id}")] {
      expect tab.texts(css(".tile h3")) == ["Foster a cat", "Pay for a cleaner"]
    }
  })
}

test "a pair that shares nothing is told so, even if the seal's reply is lost"
    with scenarios, test_tabs {
  play(() => {
    Cast { ann, bo, id, .. } = invited_to(house_rules())
    finish(ann, id, "ywnnnnnnn")
    tab = bo.open_tab("/pairs/{id}")
    expect tab.is_disabled("Review and seal")
    press(tab, ["Willing: Garden", "Yes: Cat", "Say no to the 7 left", "Review and seal"])

    expect tab.is_visible("You have 2 yeses left, which you needn't spend.")
    tab.set_network(:lost_reply(1))
    tab.click("Seal my form")
    expect becomes_true(30s, () => tab.is_visible("No shared ideas this time"))
    wait(1m)
    expect not tab.has_text(css("body"), "can't be changed")
  })
}

test "marks that change on the phone aren't sealed unseen on the laptop" with scenarios, test_tabs {
  play(() => {
    Cast { ann, id, .. } = invited_to(house_rules())
    fill(ann, id, "ynnnnnnnn")
    laptop = ann.open_tab("/pairs/{id}")
    laptop.click("Review and seal")
    laptop.hide()
    fill(ann, id, "-----y---")
    laptop.show()
    laptop.click("Seal my form")
    expect not ann.send(Server.forms.one(id)).is_sealed and laptop.has_text(css("dialog"), "Piano")
  })
}

test "a next step is only for the pair, and for an idea that they share" with scenarios {
  play(() => {
    Cast { fay, ann, bo, id, .. } = invited_to(house_rules())
    planning = Server.results.set_next_step(id, 0, Edit.of("", "Sunday"))
    finish(ann, id, "yynnnnnnn")
    fill(bo, id, "ynnnnnnnn")
    expect ann.send(planning) fails e and e.message.contains("in your results")
    bo.send(sealing(id, "ynnnnnnnn"))
    expect ann.send(Server.results.set_next_step(id, each(1, 99), Edit.of("", "Dig"))) fails e
      and e.kind is :invalid
    expect fay.send(planning) fails e and e.kind is :not_found
    expect ann.send(planning) == "Sunday"
  })
}

test "when both write a next step at once, the second is asked which to keep"
    with scenarios, test_tabs {
  play(() => {
    Cast { ann, bo, id, .. } = invited_to(house_rules())
    finish(ann, id, "ynynnnnnn")
    finish(bo, id, "ynwnnnnnn")
    (hers, his) = (ann.open_tab("/pairs/{id}"), bo.open_tab("/pairs/{id}"))
    for tab in [hers, his] { tab.click("Add a next step: Cat") }
    hers.type("Next step", "Call the shelter")
    his.type("Next step", "Ask the landlord")
    for tab in [hers, his] { tab.click("Save") }
    expect his.has_text(css("body"), "This changed to “Call the shelter”")

    press(his, ["Keep mine", "Save"])
    expect becomes_true(2s, () => hers.texts(css(".next-step p")) == ["Next: Ask the landlord"])
    expect hers.is_visible("Edit: Cat") and hers.is_visible("Add a next step: Dinners")
  })
}

// They share only Piano, though Ann was willing for Garden too.
fn sharing_piano() -> Cast {
  cast = invited_to(flat_list())
  finish(cast.ann, cast.id, "ywnnnn")
  finish(cast.bo, cast.id, "wnnnnn")
  cast
}

test "beside the results, your own marks are out of sight until you open them"
    with scenarios, test_tabs {
  play(() => {
    Cast { ann, id, .. } = sharing_piano()
    tab = ann.open_tab("/pairs/{id}")
    expect tab.texts(css(".tile h3")) == ["Piano"] and not tab.is_visible("Garden")
    tab.click("Your own marks (open this when you're alone)")
    expect tab.is_visible("Garden")
    expect tab.texts(css("details dt, details dd p"))
      == ["Yes", "Piano", "Willing", "Garden", "No", "4 ideas"]
  })
}

test "a next step has up to 500 characters, and either can empty it" with scenarios, test_tabs {
  play(() => {
    Cast { ann, bo, id, .. } = sharing_piano()
    hers = ann.open_tab("/pairs/{id}")
    hers.click("Add a next step: Piano")
    hers.type("Next step", "a".repeat(501))
    hers.click("Save")
    expect hers.is_visible("Keep this to 500 characters.")
    hers.type("Next step", "a".repeat(500))
    hers.click("Save")

    his = bo.open_tab("/pairs/{id}")
    expect his.texts(css(".next-step p")) == ["Next: {"a".repeat(500)}"]
    his.click("Edit: Piano")
    his.type("Next step", "")
    his.click("Save")
    for tab in [hers, his] {
      expect becomes_true(2s, () => tab.is_visible("Add a next step: Piano"))
      expect tab.count(css(".next-step p")) == 0
    }
  })
}
