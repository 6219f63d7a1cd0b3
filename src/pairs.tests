import calls { Edit }
import test_tabs { css }
import server/scenarios { becomes_true, wait }
import ./forms
import ./helpers {
  Cast, after_mail, at_once, ended, expect_no_mail, expect_one_saved, facilitator, fill, finish,
  flat_list, house_rules, invited_to, inviting, marks_in, marks_of, play, press, sealing,
  withdrawing,
}
import ./lists

test "a facilitator invites a pair, after a mistake, and sees them listed"
    with scenarios, test_tabs {
  play(() => {
    Cast { fay, list_id, .. } = invited_to(house_rules())
    wait(1h)
    tab = fay.open_tab("/lists/{list_id}")
    expect not tab.is_visible("Edit") and not tab.is_visible("Delete")
    tab.click("Invite a pair")
    tab.type("One person's name", "Cy")
    tab.type("One person's email", "cy@example.com")
    tab.type("The other's name", "Di")
    tab.type("The other's email", "cy@example.com")
    tab.click("Send the invitations")
    expect tab.is_visible("A pair needs two different email addresses.")

    tab.type("The other's email", "di@example.com")
    tab.click("Send the invitations")
    expect tab.texts(css(".person > div"))
      == ["Cy Not yet", "Di Not yet", "Ann Not yet", "Bo Not yet"]
    expect tab.texts(css(".person small"))[..2] == ["cy@example.com", "di@example.com"]
    tab.click("Home")
    expect tab.is_visible("0 of 2 pairs finished")
  })
}

test "only its facilitator sees, withdraws or restores a pair" with scenarios {
  play(() => {
    Cast { fay, ann, list_id, id, .. } = invited_to(house_rules())
    gus = facilitator("gus")
    expect ann.send(Server.pairs.on_list(list_id)) fails e and e.kind is :forbidden
    expect gus.send(Server.pairs.on_list(list_id)) fails e and e.kind is :not_found
    for call in [withdrawing(fay, list_id, id), Server.pairs.restore(id)] {
      expect ann.send(call) fails e and e.kind is :forbidden
      expect gus.send(call) fails e and e.kind is :not_found
    }
  })
}

test "withdrawing a pair before anyone seals erases it, and frees the list"
    with scenarios, test_tabs {
  play(() => {
    Cast { fay, ann, bo, list_id, id } = invited_to(house_rules())
    (desk, form) = (fay.open_tab("/lists/{list_id}"), ann.open_tab("/pairs/{id}"))
    form.click("Yes: Cat")
    press(desk, ["Actions for Ann and Bo", "Withdraw", "Withdraw it"])
    expect desk.is_visible("Edit") and desk.count(css(".person")) == 0
    expect becomes_true(5s, () => form.texts(css("h1")) == [ended])
    for person in [copy ann, bo] { expect person.open_tab("/").count(css(".tile")) == 0 }
    expect marks_of(ann, fay.send(inviting(list_id, "Ann", "Bo"))) == marks_in("---------")
  })
}

test "withdrawing a pair and bringing it back doesn't reopen a sealed form"
    with scenarios, test_tabs {
  play(() => {
    Cast { fay, ann, bo, list_id, id } = invited_to(house_rules())
    finish(ann, id, "ynnnnnnnn")
    fill(bo, id, "ynnnnnnnn")
    fay.send(withdrawing(fay, list_id, id))
    expect ann.send(Server.forms.mine()).map(it => it.stage) == [:withdrawn]
      and fay.send(Server.lists.mine())[0].pair_count == 0
    expect bo.send(sealing(id, "ynnnnnnnn")) fails e and e.kind is :not_found
    expect fay.send(inviting(list_id, "Ann", "Bo")) fails e and e.message.contains("Restore")

    desk = fay.open_tab("/lists/{list_id}")
    expect desk.texts(css("td .status")) == ["Withdrawn"]
    press(desk, ["Actions for Ann and Bo", "Restore"])
    expect desk.texts(css("td .status")) == ["Answering"]
    expect fill(ann, id, "-y-------") fails e and e.kind is :forbidden
  })
}

test "of a withdrawal and the last seal at once, exactly one is saved" with scenarios {
  play(() => {
    simulate(only: [], () => {
      Cast { fay, ann, bo, list_id, id } = invited_to(house_rules())
      finish(ann, id, "ynnnnnnnn")
      fill(bo, id, "ynnnnnnnn")
      withdrawal = fay.new_call(withdrawing(fay, list_id, id))
      expect_one_saved(at_once([withdrawal, bo.new_call(sealing(id, "ynnnnnnnn"))]))
    })
  })
}

test "a pair's results can't be taken away" with scenarios {
  play(() => {
    Cast { fay, ann, bo, list_id, id } = invited_to(house_rules())
    for person in [ann, bo] { finish(person, id, "ynnnnnnnn") }
    expect fay.send(withdrawing(fay, list_id, id)) fails e and e.message.contains("theirs to keep")
  })
}

test "a withdrawn pair can't be marked and keeps its list fixed, and restoring it mails nobody"
    with scenarios {
  play(() => {
    Cast { fay, ann, bo, list_id, id } = invited_to(flat_list())
    finish(ann, id, "nnnnnn")
    fay.send(withdrawing(fay, list_id, id))
    expect fill(bo, id, "y-----") fails e
      and e.message == "That pair has been withdrawn, though its facilitator may restore it."

    fixed = "A pair has been invited to this list, so it can't change. Make a copy instead."
    change = Edit.of(flat_list(), flat_list(additions: 1))
    expect fay.send(Server.lists.update(list_id, change)) fails e and e.message == fixed
    expect fay.send(Server.lists.delete(list_id, Seen.of(flat_list()))) fails e
      and e.message == fixed

    since = after_mail()
    fay.send(Server.pairs.restore(id))
    expect_no_mail(since)
    fill(bo, id, "y-----")
  })
}
