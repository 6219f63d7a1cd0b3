import calls { Edit }
import test_tabs { BrowserTab, css, role }
import server/scenarios { TestClient, anonymous, becomes_true, kill, set_peer, start, wait }
import ../share/ideas { Questionnaire }
import ./account
import ./forms
import ./helpers {
  Cast, after_mail, at_once, create_list, ended, expect_no_mail, expect_one_saved, facilitator,
  fill, finish, flat_list, form_of, hand, handing_in, id_of, invited_to, inviting, joined,
  leave_pair, leaving_call, mail_counts, mail_to, marks_in, marks_of, play, play_on_loose_limits,
  play_on_two_cats, play_on_waiting_mail, press, repeated, sealing, short_list, signed_in,
  withdrawing,
}
import ./invitations
import ./lists
import ./pairs
import ./people
import ./results

fn with_dog() -> Questionnaire {
  flat_list(lines: ["Piano", "Garden", "Dinners", "Dog", "Parties", "Cleaner"])
}

fn swap_cat_for_dog(fay: TestClient, list_id: Str) {
  _ = fay.send(Server.lists.update(list_id, Edit.of(flat_list(), with_dog())))
}

fn expect_gone(cast: Cast) {
  for person in [copy cast.ann, copy cast.bo] {
    expect person.send(Server.forms.mine()).is_empty()
    expect person.send(Server.forms.one(cast.id)) fails e and e.kind is :not_found
    expect fill(person, cast.id, "n-----") fails e and e.kind is :not_found
  }

  expect cast.fay.send(Server.pairs.on_list(cast.list_id)).is_empty()
  expect cast.fay.send(Server.lists.mine()).map(it => it.pair_count) == [0]
}

test "after one leaves, the list can change, and the same two start afresh" with scenarios {
  play(() => {
    cast = invited_to(flat_list())
    Cast { fay, ann, bo, list_id, id } = cast
    fill(ann, id, "y-----")
    fill(bo, id, "---y--")
    leave_pair(if each(true, false) { ann } else { bo }, id)
    kill()
    start([])
    expect_gone(cast)

    swap_cat_for_dog(fay, list_id)
    again = fay.send(inviting(list_id, "Ann", "Bo"))
    for person in [ann, bo] {
      form = person.send(Server.forms.one(again))
      expect form.questionnaire == with_dog() and form.marks == marks_in("------")
      expect not form.repeats.has(true)
    }
  })
}

test "leaving erases added ideas, whoever leaves and whenever" with scenarios {
  play(() => {
    Cast { fay, ann, bo, list_id, id } = invited_to(flat_list(additions: 1))
    hand(ann, id, ["Bees"])
    if each(false, true) { hand(bo, id, ["Sauna"]) }
    leave_pair(if each(true, false) { ann } else { bo }, id)

    again = fay.send(inviting(list_id, "Ann", "Bo"))
    for person in [copy ann, copy bo] {
      expect person.send(Server.forms.mine()).map(it => it.stage) == [:to_hand_in]
      hand(person, again, [])
    }

    for person in [ann, bo] {
      expect form_of(person, again)
        == ["Cat|Fostered, for a month.", "Cleaner", "Dinners", "Garden", "Parties", "Piano"]
    }
  })
}

test "only its two people leave a pair, and that changes no other" with scenarios {
  play(() => {
    (Cast { fay, ann, bo, list_id, id }, cy) = (invited_to(flat_list()), joined("Cy"))
    with_cy = fay.send(inviting(list_id, "Ann", "Cy"))
    fill(ann, with_cy, "-y----")
    since = after_mail()
    for outsider in [copy fay, cy, signed_in("admin")] {
      expect leave_pair(outsider, id) fails e and e.kind is :not_found
    }

    expect leave_pair(anonymous(), id) fails e and e.kind is :signed_out
    expect bo.send(Server.forms.mine()).size == 1
    expect_no_mail(since)

    leave_pair(ann, id)
    expect mail_counts(since) == [0, 1, 1] and mail_to("cy", since).is_empty()
    expect marks_of(ann, with_cy) == marks_in("-y----")
    expect fay.send(Server.pairs.on_list(list_id)).map(it => it.id) == [with_cy]
    expect swap_cat_for_dog(fay, list_id) fails e and e.message.contains("Make a copy")
  })
}

test "the last pair's leaving lets its list be deleted, and removes nobody's account"
    with scenarios {
  play(() => {
    Cast { fay, ann, list_id, id, .. } = invited_to(flat_list())
    for pair_id in [id, fay.send(inviting(list_id, "Ann", "Cy"))] { leave_pair(ann, pair_id) }
    fay.send(Server.lists.delete(list_id, Seen.of(flat_list())))
    expect signed_in("admin").send(Server.people.list()).map(it => it.name).sorted()
      == ["Admin", "Ann", "Bo", "Cy", "Fay"]
  })
}

test "nobody leaves a pair that has its results" with scenarios {
  play(() => {
    Cast { ann, bo, id, .. } = invited_to(flat_list())
    for person in [copy ann, copy bo] { finish(person, id, "ynnnnn") }
    _ = ann.send(Server.results.set_next_step(id, 0, Edit.of("", "Measure the hall")))
    since = after_mail()
    for person in [copy ann, copy bo] {
      expect leave_pair(person, id, has_seal: each(true, false)) fails e
        and e.message.contains("too late")
    }

    expect_no_mail(since)
    for person in [ann, bo] {
      expect person.send(Server.results.one(id))?.double_yeses is some([shared])
        and shared.idea.title == "Piano"
        and shared.next_step == "Measure the hall"
    }
  })
}

// ## Once one has sealed

test "either can leave after one has sealed, but that form is never reopened" with scenarios {
  play(() => {
    cast = invited_to(flat_list())
    Cast { fay, ann, bo, list_id, id } = cast
    (sealer, other) = if each(true, false) { (ann, bo) } else { (bo, ann) }
    finish(sealer, id, "ynnnnn")
    fill(other, id, "ynnnnn")
    stale_withdrawal = withdrawing(fay, list_id, id)
    leave_pair(if each(true, false) { sealer } else { other }, id, has_seal: true)
    kill()
    start([])

    expect other.send(sealing(id, "ynnnnn")) fails e and e.kind is :not_found
    for call in [Server.pairs.restore(id), Server.invitations.remind(id), stale_withdrawal] {
      expect fay.send(call) fails e and e.kind is :not_found
    }

    expect_gone(cast)
    swap_cat_for_dog(fay, list_id)
    for call in [inviting(list_id, "Ann", "Bo"), inviting(list_id, "Bo", "Ann")] {
      expect fay.send(call) fails e and e.message.contains("never reopened")
    }

    expect form_of(ann, fay.send(inviting(list_id, "Ann", "Cy"))).has("Dog")
  })
}

test "a form that was sealed before leaving has its repeats, whatever becomes of the list"
    with scenarios {
  play(() => {
    may_add = each(false, true)
    list = flat_list(additions: if may_add { 1 } else { 0 })
    Cast { fay, ann, bo, list_id, id } = invited_to(list)
    if may_add {
      hand(ann, id, [])
      hand(bo, id, ["Bees"])
    }

    finish(ann, id, if may_add { "nnnnnnn" } else { "nnnnnn" })
    leave_pair(bo, id, has_seal: true)
    if each(true, false) {
      fay.send(Server.lists.delete(list_id, Seen.of(list)))
    } else {
      _ = fay.send(Server.lists.update(list_id, Edit.of(list, with_dog())))
    }

    kill()
    start([])
    next = fay.send(inviting(create_list(fay, short_list(["Cat", "Dog", "Bees"])), "Ann", "Bo"))
    expect repeated(ann, next).join(" ") == if may_add { "Cat Bees" } else { "Cat" }
    expect repeated(bo, next).is_empty()
  })
}

test "leaving is refused from a screen that hasn't shown the seal, withdrawn or not"
    with scenarios {
  play(() => {
    Cast { fay, ann, bo, list_id, id } = invited_to(flat_list())
    finish(ann, id, "ynnnnn")
    expect leave_pair(bo, id) fails e and e.code == "changed_elsewhere"
    fay.send(withdrawing(fay, list_id, id))
    expect leave_pair(bo, id) fails e and e.code == "changed_elsewhere"
    if each(true, false) { fay.send(Server.pairs.restore(id)) }
    leave_pair(bo, id, has_seal: true)
  })
}

test "of leaving and a seal at once, exactly one is saved" with scenarios {
  play(() => {
    Cast { ann, bo, id, .. } = invited_to(flat_list())
    is_last = each(false, true)
    if is_last { finish(ann, id, "ynnnnn") }
    fill(bo, id, "ynnnnn")
    simulate(only: [], () => {
      hers = ann.new_call(leaving_call(id, has_seal: is_last))
      replies = at_once([hers, bo.new_call(sealing(id, "ynnnnn"))])
      expect_one_saved(replies)
      expect bo.send(Server.forms.mine()).is_empty() == (replies[0].status() == 200)
    })
  })
}

test "a pair that an earlier build saved can be left" with scenarios {
  play_on_two_cats(() => {
    (fay, ann, bo) = (signed_in("fay"), signed_in("ann"), signed_in("bo"))
    (list_id, id) = (fay.send(Server.lists.mine())[0].id, bo.send(Server.forms.mine())[0].id)
    leave_pair(bo, id, has_seal: true)
    expect_gone(Cast { fay, ann, bo, list_id, id })
  })
}

// ## Mail

const news = "The pair of Ann and Bo on “Our flat” has ended, because one of them left."

test "the mail has the same words whoever left, and however far either had got" with scenarios {
  play(() => {
    progress = each("nothing", "marked", "sealed", "handed in", "opened")
    Cast { ann, bo, id, .. } =
      invited_to(flat_list(additions: if progress is "handed in" | "opened" { 1 } else { 0 }))
    if progress == "marked" { fill(ann, id, "ywnnn-") }
    if progress == "sealed" { finish(ann, id, "ywnnnn") }
    if progress is "handed in" | "opened" { hand(ann, id, ["Bees"]) }
    if progress == "opened" { hand(bo, id, []) }

    since = after_mail()
    (leaver, partner, counts) = if each(true, false) {
      (ann, "Bo", [0, 1, 1])
    } else {
      (bo, "Ann", [1, 0, 1])
    }

    leave_pair(leaver, id, has_seal: progress == "sealed")
    expect leave_pair(leaver, id, has_seal: progress == "sealed") fails e and e.kind is :not_found
    expect mail_counts(since) == counts
    for name in [partner, "Fay"] {
      expect mail_to(name, since)[0].trim().lines() == ["Hello {name},", "", news]
    }
  })
}

test "two requests to leave at once mail the partner and the facilitator once" with scenarios {
  play(() => {
    Cast { ann, bo, id, .. } = invited_to(flat_list())
    (both, since) = ([copy ann, if each(true, false) { ann } else { bo }], after_mail())
    simulate(only: [], () => {
      replies = at_once(both.map(person => person.new_call(leaving_call(id))))
      expect replies.map(reply => reply.status()).sorted() == [200, 404]
      is_by_ann = replies[0].status() == 200 or both[1].send(Server.account.me()).name == "Ann"
      expect mail_counts(since) == if is_by_ann { [0, 1, 1] } else { [1, 0, 1] }
    })
  })
}

test "the mail goes to a facilitator who has lost the role, and to a partner who never joined"
    with scenarios {
  play(() => {
    (Cast { fay, ann, list_id, .. }, admin) = (invited_to(flat_list()), signed_in("admin"))
    with_cy = fay.send(inviting(list_id, "Ann", "Cy"))
    fay_id = id_of(admin, "fay")
    admin.send(
      if each(true, false) {
        Server.people.set_role(fay_id, :member)
      } else {
        Server.people.set_disabled(fay_id, true)
      }
    )

    since = after_mail()
    leave_pair(ann, with_cy)
    expect mail_counts(since) == [0, 0, 1] and mail_to("cy", since).size == 1
  })
}

test "mail that has to wait outlasts the list and a restart, and a waiting reminder is dropped"
    with scenarios {
  play(() => {
    Cast { fay, ann, list_id, id, .. } = invited_to(flat_list())
    has_seal = each(false, true)
    if has_seal { finish(ann, id, "ynnnnn") }
    since = after_mail()
    set_peer("smtp", :down)
    fay.send(Server.invitations.remind(id))
    leave_pair(ann, id, has_seal: has_seal)
    fay.send(Server.lists.delete(list_id, Seen.of(flat_list())))
    kill()
    start([])
    set_peer("smtp", :ok)
    wait(15m)
    expect mail_counts(since) == [0, 1, 1]
    for name in ["bo", "fay"] { expect mail_to(name, since)[0].contains(news) }
  })
}

// ## Through the page

fn leave_by_page(tab: BrowserTab) { press(tab, ["Leave this pair", "Leave"]) }

fn is_home_with_no_pair(tab: BrowserTab) -> Bool {
  tab.address() == "/"
    and tab.has_text(css("main"), "Nothing yet.")
    and tab.count(css(".tile, .alert, dialog")) == 0
}

test "Ann thinks better of leaving, and then leaves" with scenarios, test_tabs {
  play(() => {
    Cast { fay, ann, bo, list_id, id } = invited_to(flat_list())
    (hers, his) = (ann.open_tab("/pairs/{id}"), bo.open_tab("/pairs/{id}"))
    hers.click("Yes: Piano")
    his.click("Yes: Cat")
    since = after_mail()
    hers.click("Leave this pair")
    expect hers.has_text(css("dialog"), "Any marks that either of you has made will be erased.")
    expect hers.has_text(css("dialog"), "Bo and Fay will be mailed")
    hers.click("Cancel")
    expect_no_mail(since)
    expect marks_of(ann, id) == marks_in("y-----") and marks_of(bo, id) == marks_in("---y--")

    his.set_network(:offline)
    leave_by_page(hers)
    expect is_home_with_no_pair(hers)
    his.click("Yes: Garden")
    his.set_network(:ok)
    expect becomes_true(30s, () => his.texts(css("h1")) == [ended])
    expect is_home_with_no_pair(bo.open_tab("/")) and mail_counts(since) == [0, 1, 1]

    desk = fay.open_tab("/lists/{list_id}")
    expect desk.count(css(".person")) == 0 and desk.is_visible("Edit") and desk.is_visible("Delete")
    swap_cat_for_dog(fay, list_id)
    again = fay.send(inviting(list_id, "Ann", "Bo"))
    for person in [ann, bo] {
      tab = person.open_tab("/pairs/{again}")
      expect tab.texts(css(".tally strong")) == ["2 yeses left", "2 willings left", "0 of 6 marked"]
      expect tab.is_visible("Yes: Dog") and not tab.screen().contains("Asked before")
    }
  })
}

test "at every stage before the results, you're told what's lost and can leave"
    with scenarios, test_tabs {
  play(() => {
    (stage, loss) = each(
      ("typing", "any ideas that either has added, will be erased."),
      ("handed in", "any ideas that either has added, will be erased."),
      ("opened", "any ideas that either has added, will be erased."),
      ("Ann sealed", "Bo has made will be erased. Your sealed form and all of its ideas are kept"),
      ("Bo sealed", "you've made will be erased. Bo's sealed form and all of its ideas are kept"),
    )

    Cast { ann, bo, id, .. } = invited_to(flat_list(additions: 1))
    tab = ann.open_tab("/pairs/{id}")
    tab.click("Add an idea")
    tab.type("Idea 1", "Bees")
    if stage != "typing" { tab.click("Hand in my ideas") }
    if stage is not "typing" | "handed in" { hand(bo, id, []) }
    if stage == "Ann sealed" { finish(ann, id, "nnnnnnn") }
    if stage == "Bo sealed" { finish(bo, id, "nnnnnnn") }

    wait(5s)
    tab.click("Leave this pair")
    expect tab.has_text(css("dialog"), loss)
    tab.click("Leave")
    expect is_home_with_no_pair(tab) and not tab.screen().contains("Bees")
  })
}

test "a seal that comes while you're confirming stops you leaving, and results end the offer"
    with scenarios, test_tabs {
  play(() => {
    Cast { ann, bo, id, .. } = invited_to(flat_list())
    tab = ann.open_tab("/pairs/{id}")
    tab.click("Leave this pair")
    finish(bo, id, "ynnnnn")
    wait(5s)
    tab.click("Leave")
    expect tab.screen().contains("A form has just been sealed")

    tab.click("Leave this pair")
    expect tab.has_text(css("dialog"), "you two can't answer this list again.")
    finish(ann, id, "ynnnnn")
    wait(5s)
    for results in [tab, bo.open_tab("/pairs/{id}")] {
      expect results.texts(css(".tile h3")) == ["Piano"] and results.count(css("dialog")) == 0
      expect results.count(role(:button, "Leave this pair")) == 0
    }
  })
}

test "you leave once and get home, whatever the network does" with scenarios, test_tabs {
  play(() => {
    Cast { ann, id, .. } = invited_to(flat_list())
    (tab, since) = (ann.open_tab("/pairs/{id}"), after_mail())
    tab.set_network(each(:lost_request(1), :lost_reply(1), :repeat(5s), :late_request(5s)))
    leave_by_page(tab)
    expect mail_counts(since) == [0, 1, 1] and is_home_with_no_pair(tab)
  })
}

test "on a phone, the way out is well below the marks and the seal" with scenarios, test_tabs {
  play(() => {
    Cast { ann, id, .. } = invited_to(flat_list())
    tab = ann.open_tab("/pairs/{id}")
    tab.resize(320, 640)
    top = tab.bounding_box("Leave this pair").y
    for box in tab.bounding_boxes(css(".answering button")) {
      expect top - (box.y + box.height) >= 64.0
    }
  })
}

// ## While it's withdrawn

// Ann has said yes to Piano and sealed, Bo has marked all that he needs to, and Fay has withdrawn
// their pair.
fn withdrawn_flat() -> Cast {
  cast = invited_to(flat_list())
  finish(cast.ann, cast.id, "ynnnnn")
  fill(cast.bo, cast.id, "wnnnnn")
  cast.fay.send(withdrawing(cast.fay, cast.list_id, cast.id))
  cast
}

test "either can leave a withdrawn pair, which then can't be restored" with scenarios, test_tabs {
  play(() => {
    cast = withdrawn_flat()
    Cast { fay, ann, bo, list_id, id } = cast
    (leaver, counts) = if each(true, false) { (ann, [0, 1, 1]) } else { (bo, [1, 0, 1]) }
    (tab, since) = (leaver.open_tab("/"), after_mail())
    tab.click(css(".tile", showing: "Withdrawn"))
    tab.click("Leave this pair")
    expect tab.has_text(css("dialog"), "you two can't answer this list again.")
    tab.click("Leave")
    expect is_home_with_no_pair(tab) and mail_counts(since) == counts

    expect fay.send(Server.pairs.restore(id)) fails e and e.kind is :not_found
    expect fay.send(inviting(list_id, "Ann", "Bo")) fails e and e.message.contains("never reopened")
    expect_gone(cast)
  })
}

test "a withdrawn pair offers nothing but leaving, until it's restored" with scenarios, test_tabs {
  play(() => {
    Cast { fay, ann, bo, id, .. } = withdrawn_flat()
    (hers, his) = (ann.open_tab("/"), bo.open_tab("/"))
    for tab in [hers, his] {
      expect tab.texts(css(".tile h3, .tile .badge")) == ["Our flat", "Withdrawn"]
      tab.click(css(".tile"))
      expect tab.has_text(css("main"), "Fay has withdrawn this pair, and may restore it.")
      expect tab.texts(css("main :is(a, button, input, summary)")) == ["Leave this pair"]
      for idea in flat_list().ideas { expect not tab.received_text().contains(idea.title) }
    }

    for call in [Server.forms.mark(id, 1, :yes), sealing(id, "wnnnnn")] {
      expect bo.send(call) fails e and e.kind is :not_found
    }

    fay.send(Server.pairs.restore(id))
    expect becomes_true(5s, () => hers.is_visible("Sealed. Now it's up to Bo."))
    expect ann.open_tab("/").texts(css(".tile .badge")) == ["Sealed, and waiting"]
    expect becomes_true(5s, () => his.is_visible("Review and seal"))
    press(his, ["Review and seal", "Seal my form"])
    expect his.texts(css(".tile h3")) == ["Piano"]
  })
}

test "withdrawing and restoring don't interrupt someone who is leaving" with scenarios, test_tabs {
  play(() => {
    Cast { fay, ann, list_id, id, .. } = invited_to(flat_list())
    finish(ann, id, "ynnnnn")
    tab = ann.open_tab("/pairs/{id}")
    tab.click("Leave this pair")
    fay.send(withdrawing(fay, list_id, id))
    wait(5s)
    if each(false, true) { fay.send(Server.pairs.restore(id)) }
    wait(5s)
    tab.click("Leave")
    expect is_home_with_no_pair(tab)
  })
}

test "leaving wins over a restoring at the same time" with scenarios {
  play(() => {
    cast = withdrawn_flat()
    Cast { fay, ann, id, .. } = cast
    simulate(only: [], () => {
      hers = ann.new_call(leaving_call(id, has_seal: true))
      replies = at_once([hers, fay.new_call(Server.pairs.restore(id))])
      expect replies[0].status() == 200 and replies[1].status() is 200 | 404
      expect_gone(cast)
    })
  })
}

test "a pair that an earlier build withdrew can be left" with scenarios, test_tabs {
  play_on_loose_limits(() => {
    tab = signed_in(each("ann", "bo")).open_tab("/")
    expect tab.texts(css(".tile h3")) == ["Our house", "Our trip"]
    tab.click(css(".tile", showing: "Withdrawn"))
    leave_by_page(tab)
    expect tab.texts(css(".tile h3")) == ["Our trip"]
  })
}

test "pairs that an earlier build saved are still live, withdrawn and left" with scenarios {
  play_on_waiting_mail(() => {
    (fay, ann) = (signed_in("fay"), signed_in("ann"))
    expect ann.send(Server.forms.mine()).map(it => (it.title, it.stage))
      == [("Withdrawn", :withdrawn), ("Live", :waiting)]

    // The pair that was left still has its ideas, though its list has been deleted.
    list_id = create_list(fay, short_list(["Left cat", "New cat", "Withdrawn cat"]))
    expect repeated(ann, fay.send(inviting(list_id, "Ann", "Bo"))) == ["Left cat", "Withdrawn cat"]
  })
}

test "every call refuses a pair that's gone or isn't yours in the same words" with scenarios {
  play(() => {
    Cast { fay, ann, bo, list_id, id } = invited_to(flat_list())
    (has_seal, fate) = (each(false, true), each("live", "withdrawn", "left"))
    if has_seal { finish(ann, id, "ynnnnn") }
    withdrawal = withdrawing(fay, list_id, id)
    if fate == "withdrawn" { fay.send(withdrawal) }
    if fate == "left" { leave_pair(ann, id, has_seal: has_seal) }

    var people: List<TestClient> = [joined("Cy")]
    var hosts: List<TestClient> = [facilitator("Gus")]
    if fate == "left" or (fate == "withdrawn" and not has_seal) {
      people.extend([ann, bo])
      hosts.push(fay)
    }

    for person in people {
      for reply in [
        person.post_call(Server.forms.one(id)),
        person.post_call(Server.results.one(id)),
        person.post_call(handing_in(id, [])),
        person.post_call(Server.forms.mark(id, 0, :no)),
        person.post_call(Server.forms.mark_rest_no(id)),
        person.post_call(sealing(id, "ynnnnn")),
        person.post_call(Server.results.set_next_step(id, 0, Edit.of("", "Monday"))),
        person.post_call(leaving_call(id, has_seal: has_seal)),
      ] {
        expect reply.status() == 404 and reply.contains(ended)
      }
    }

    for host in hosts {
      for call in [copy withdrawal, Server.pairs.restore(id), Server.invitations.remind(id)] {
        expect host.send(call) fails e and e.kind is :not_found and e.message == ended
      }
    }
  })
}

test "an outsider can't tell a withdrawn pair from a live one" with scenarios, test_tabs {
  play(() => {
    Cast { id, .. } = if each(true, false) { invited_to(flat_list()) } else { withdrawn_flat() }
    expect joined("Cy").open_tab("/pairs/{id}").texts(css("h1")) == [ended]
  })
}
