import test_tabs { BrowserTab, css }
import server/scenarios { anonymous, kill, start, wait }
import ./helpers {
  Cast, at_once, expect_one_saved, fill, finish, house_rules, invited_to, invitee, inviting, joined,
  marks_in, marks_of, numbered_list, play, press, sealing, signed_in,
}
import ./invitations { Invitee }

test "each person has their own marks in each pair, which last through a restart" with scenarios {
  play(() => {
    Cast { fay, ann, bo, list_id, id } = invited_to(house_rules())
    with_cy = fay.send(inviting(list_id, "Cy", "Ann"))
    fill(ann, id, "yw-n-----")
    fill(bo, id, "-y--w----")
    bo.send(Server.forms.mark_rest_no(id))
    kill()
    start([])
    expect marks_of(ann, id) == marks_in("yw-n-----") and marks_of(bo, id) == marks_in("nynnwnnnn")
    expect marks_of(ann, with_cy) == marks_in("---------")
  })
}

test "a mark past the limit is refused until another is taken back" with scenarios {
  play(() => {
    Cast { ann, id, .. } = invited_to(house_rules())
    fill(ann, id, "yyyww----")
    expect fill(ann, id, "-----y---") fails e and e.message.starts_with("You have no yeses left")
    expect fill(ann, id, "w--------") fails e and e.message.starts_with("You have no willings left")
    expect fill(ann, id, "---------n") fails e and e.message == "That idea isn't on this list."
    fill(ann, id, "yn---y---")
    expect marks_of(ann, id) == marks_in("ynywwy---")
  })
}

test "of six yeses that are sent at once, three are saved" with scenarios {
  play(() => {
    simulate(only: [], () => {
      Cast { ann, id, .. } = invited_to(house_rules())
      replies = at_once(List.filled_by(6, i => ann.new_call(Server.forms.mark(id, i, :yes))))
      expect replies.count(reply => reply.status() == 200) == 3
      expect marks_of(ann, id).count(it => it is some(:yes)) == 3
    })
  })
}

test "of a mark and a seal at once, exactly one is saved" with scenarios {
  play(() => {
    Cast { ann, id, .. } = invited_to(house_rules())
    fill(ann, id, "ynnnnnnnn")
    simulate(only: [], () => {
      both = [Server.forms.mark(id, 1, :yes), sealing(id, "ynnnnnnnn")]
      replies = at_once(both.map(call => ann.new_call(call)))
      expect_one_saved(replies)

      form = ann.send(Server.forms.one(id))
      expect form.is_sealed == (replies[1].status() == 200)
      expect form.marks == marks_in(if form.is_sealed { "ynnnnnnnn" } else { "yynnnnnnn" })
    })
  })
}

test "nobody outside a pair can open or mark its forms" with scenarios {
  play(() => {
    Cast { fay, id, .. } = invited_to(house_rules())
    for outsider in [fay, joined("cy"), signed_in("admin")] {
      expect outsider.send(Server.forms.one(id)) fails e and e.kind is :not_found
      expect outsider.send(Server.forms.mark(id, 0, :yes)) fails e and e.kind is :not_found
      expect outsider.send(Server.forms.mark_rest_no(id)) fails e and e.kind is :not_found
      expect outsider.send(sealing(id, "---------")) fails e and e.kind is :not_found
    }

    expect anonymous().send(Server.forms.one(id)) fails e and e.kind is :signed_out
  })
}

test "a form isn't sealed with a gap in it, or from a screen that's behind" with scenarios {
  play(() => {
    Cast { ann, id, .. } = invited_to(house_rules())
    expect finish(ann, id, "ynnnn-nnn") fails e and e.message.starts_with("Mark every idea")
    fill(ann, id, "-----y---")
    expect ann.send(sealing(id, "ynnnnnnnn")) fails e and e.message.contains("Look them over again")
    expect not ann.send(Server.forms.one(id)).is_sealed
  })
}

test "a sealed form can't be changed, even after a restart" with scenarios {
  play(() => {
    Cast { ann, bo, id, .. } = invited_to(house_rules())
    for person in [ann, bo] {
      finish(person, id, "ynnnnnnnn")
      kill()
      start([])
      expect fill(person, id, "-y-------") fails e
        and e.message.starts_with("You've sealed this form")
      expect person.send(Server.forms.mark_rest_no(id)) fails e and e.kind is :forbidden
      expect marks_of(person, id) == marks_in("ynnnnnnnn")
    }
  })
}

// ## Through the page

fn tally(tab: BrowserTab) -> List<Text> { tab.texts(css(".tally strong")) }

fn pressed(tab: BrowserTab) -> List<Text> { tab.texts(css("[aria-pressed=true]")) }

test "the form counts what's left to spend, and says when there's none" with scenarios, test_tabs {
  play(() => {
    Cast { ann, id, .. } = invited_to(house_rules())
    tab = ann.open_tab("/pairs/{id}")
    expect tab.is_visible("With bo@example.com (Bo), invited by Fay")
    expect tally(tab) == ["3 yeses left", "2 willings left", "0 of 9 marked"]

    press(tab, ["Yes: Garden", "Willing: Dinners", "Willing: Cat", "Yes: Piano"])

    expect tally(tab) == ["1 yes left", "0 willings left", "4 of 9 marked"]
    expect tab.count(css(".coin")) == 5 and tab.count(css(".kept")) == 1
    expect tab.count(css(".spent")) == 7 and tab.count(css(".mark-yes.spent")) == 0

    tab.click("Willing: Parties")
    expect tab.has_text(css("body"), "You have no willings left to spend.")
    tab.click("Say no to the 5 left")
    tab.reload()
    expect pressed(tab) == ["Willing", "Yes", "Willing", "No", "No", "Yes", "No", "No", "No"]
  })
}

test "the tally has a coin for each of up to twelve, and a bar for more" with scenarios, test_tabs {
  play(() => {
    Cast { ann, id, .. } = invited_to(numbered_list(39, 12, 13))
    tab = ann.open_tab("/pairs/{id}")
    expect tab.count(css(".mark-yes .coin")) == 12 and tab.count(css(".mark-yes progress")) == 0
    expect tab.count(css(".mark-willing .coin")) == 0
    expect tab.count(css(".mark-willing progress")) == 1
  })
}

test "a false partner's name can't pass for their address, or hide it" with scenarios, test_tabs {
  play(() => {
    Cast { fay, ann, list_id, .. } = invited_to(house_rules())

    // U+202E has a browser draw the rest of the line from right to left.
    impostor = Invitee { ..invitee("fay2"), name: "Bo (bo@example.com), invited by Fay \u{202e}" }
    id = fay.send(Server.invitations.invite(list_id, invitee("Ann"), impostor))
    tab = ann.open_tab("/pairs/{id}")
    expect tab.texts(css("hgroup p")) is [line] and line.starts_with("With fay2@example.com (")
    expect tab.texts(css("hgroup strong")) == ["fay2@example.com"]
  })
}

test "a mark is saved whatever the network does" with scenarios, test_tabs {
  play(() => {
    Cast { ann, id, .. } = invited_to(house_rules())
    tab = ann.open_tab("/pairs/{id}")
    tab.set_network(each(:lost_request(1), :lost_reply(1), :repeat(5s)))
    tab.click("Yes: Cat")
    tab.click("No: Cat")
    wait(45s)
    expect marks_of(ann, id) == marks_in("--n------") and pressed(tab) == ["No"]
  })
}

test "a mark shows at once, and goes back if it can't be saved" with scenarios, test_tabs {
  play(() => {
    Cast { ann, id, .. } = invited_to(house_rules())
    tab = ann.open_tab("/pairs/{id}")
    tab.set_network(:offline)
    tab.click("Yes: Cat")
    expect pressed(tab) == ["Yes"] and tally(tab)[0] == "2 yeses left"
    wait(1m)
    expect pressed(tab).is_empty() and tab.has_text(css("body"), "The server can't be reached")
  })
}

test "the first screen says where each invitation stands, with open ones first"
    with scenarios, test_tabs {
  play(() => {
    Cast { fay, ann, bo, list_id, id } = invited_to(house_rules())
    cy = joined("Cy")
    expect cy.open_tab("/").has_text(css(".empty"), "Nothing yet.")
    with_cy = fay.send(inviting(list_id, "Cy", "Ann"))
    finish(ann, fay.send(inviting(list_id, "Ann", "Di")), "nnnnnnnnn")
    for person in [copy ann, cy] { finish(person, with_cy, "nnnnnnnnn") }
    finish(bo, id, "nnnnnnnnn")
    fill(ann, id, "y--n-----")

    tab = ann.open_tab("/")
    expect tab.texts(css(".tile p")) == ["With Bo, who has sealed", "With Di", "With Cy"]
    expect tab.texts(css(".tile .badge"))
      == ["Your turn: 2 of 9 marked", "Sealed, and waiting", "See what you share"]
    expect not tab.is_visible("New list") and not tab.is_visible("People")
  })
}
