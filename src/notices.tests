import test_tabs { css }
import server/scenarios { Checkpoint, anonymous, checkpoint, start, wait }
import ../share/ideas { Questionnaire }
import ./forms
import ./helpers {
  Cast, after_mail, choose_password, create_list, expect_no_mail, fill, finish, flat_list, hand,
  house_rules, id_of, invited_to, invitee, inviting, leave_pair, mail_counts, mail_to, mailed_code,
  play, play_on_waiting_mail, press, sample_state, signed_in, withdrawing,
}
import ./invitations { Invitee }
import ./people
import ./reset

test "both are mailed when they're invited, and again when both have sealed" with scenarios {
  play(() => {
    since = checkpoint()
    Cast { ann, bo, id, .. } = invited_to(house_rules())
    finish(ann, id, "ynnnnnnnn")
    later = after_mail()
    invitation = mail_to("bo", since).last() else panic("no mail")
    expect invitation.contains("Fay has invited you and Ann to answer “Our house”.")
    expect invitation.contains("https://app.example/pairs/{id}")

    finish(bo, id, "ynnnnnnnn")
    wait(1m)
    for name in ["ann", "bo"] {
      expect mail_to(name, later) is [text]
        and text.contains("results are ready")
        and not text.contains("Dinners")
    }
  })
}

// The subjects of what Ann, Bo and Fay have been mailed.
fn subjects(since: Checkpoint) -> List<List<Text>> {
  wait(1m)
  ["ann", "bo", "fay"].map(name => {
    since.outgoing_calls("MAIL {name}@example.com").map(call => call.header("Subject"))
  })
}

test "each mail about a pair has its own subject, and goes only to whoever it's for"
    with scenarios {
  play(() => {
    (list, beginning) = (Questionnaire { ..flat_list(), title: "Flat" }, checkpoint())
    Cast { fay, ann, bo, id, .. } = invited_to(list)
    expect subjects(beginning).map(mails => mails.has("You're invited to answer a list"))
      == [true, true, false]

    finish(ann, id, "nnnnnn")
    var since = after_mail()
    fay.send(Server.invitations.remind(id))
    expect subjects(since) == [[], ["A list is waiting for your answers"], []]
    expect mail_to("bo", since)[0].contains("Fay reminds you to answer “Flat”, with Ann.")

    since = checkpoint()
    finish(bo, id, "nnnnnn")
    expect subjects(since) == [["You've both sealed"], ["You've both sealed"], []]

    copy_id = create_list(fay, Questionnaire { ..list, additions: 1 })
    again = fay.send(inviting(copy_id, "Ann", "Bo"))
    since = after_mail()
    for person in [bo, copy ann] { hand(person, again, []) }
    expect subjects(since) == [[], ["Your form is open"], []]

    since = checkpoint()
    leave_pair(ann, again)
    expect subjects(since) == [[], ["A pair has ended"], ["A pair has ended"]]
  })
}

test "a reminder goes to whoever hasn't sealed, at most once a day" with scenarios, test_tabs {
  play(() => {
    Cast { fay, ann, bo, list_id, id } = invited_to(house_rules())
    finish(ann, id, "ynnnnnnnn")
    (since, desk) = (after_mail(), fay.open_tab("/lists/{list_id}"))
    press(desk, ["Actions for Ann and Bo", "Send a reminder"])
    expect desk.has_text(css("body"), "A reminder is on its way.")
    desk.close()
    wait(23h)
    expect mail_counts(since) == [0, 1, 0]

    reminding = Server.invitations.remind(id)
    expect fay.send(reminding) fails e and e.message.contains("in the last day")
    wait(1h)
    expect signed_in("admin").send(reminding) fails e and e.kind is :not_found
    fay.send(reminding)
    finish(bo, id, "ynnnnnnnn")
    expect fay.send(reminding) fails e and e.message.contains("nobody to remind")
  })
}

test "a reminder goes to someone who has begun, just as to someone who hasn't" with scenarios {
  play(() => {
    Cast { fay, ann, id, .. } = invited_to(house_rules())
    fill(ann, id, "ynnnnnnnn")
    since = after_mail()
    fay.send(Server.invitations.remind(id))
    expect mail_counts(since) == [1, 1, 0]
  })
}

test "only whoever waited is mailed when the forms open, and no mail has an idea" with scenarios {
  play(() => {
    beginning = checkpoint()
    Cast { ann, bo, id, .. } = invited_to(flat_list(additions: 2))
    (early, late, mails) = if each(true, false) {
      (ann, bo, [1, 0, 0])
    } else {
      (bo, ann, [0, 1, 0])
    }

    since = after_mail()
    hand(early, id, ["Sauna"])
    hand(early, id, ["Lodger"], was: ["Sauna"])
    expect_no_mail(since)

    hand(late, id, ["allotment"])
    expect mail_counts(since) == mails
    expect mail_to("ann", since) + mail_to("bo", since) is [text]
      and text.contains("your form for “Our flat” is open")
      and text.contains("https://app.example/pairs/{id}")
    for letter in mail_to("ann", beginning) + mail_to("bo", beginning) {
      expect not ["Sauna", "Lodger", "allotment", "Piano"].any(title => letter.contains(title))
    }
  })
}

test "a reminder goes to whoever hasn't handed in, and then to whoever hasn't sealed"
    with scenarios {
  play(() => {
    Cast { fay, ann, bo, id, .. } = invited_to(flat_list(additions: 2))
    (count, mails) = each((0, [1, 1, 0]), (1, [0, 1, 0]), (2, [1, 1, 0]))
    for person in [ann, bo][..count] { hand(person, id, []) }
    since = after_mail()
    fay.send(Server.invitations.remind(id))
    expect mail_counts(since) == mails
  })
}

test "a closed account refuses a reminder, whether or not its owner has handed in" with scenarios {
  play(() => {
    (Cast { fay, ann, id, .. }, admin) = (invited_to(flat_list(additions: 2)), signed_in("admin"))
    if each(false, true) { hand(ann, id, ["Sauna"]) }
    admin.send(Server.people.set_disabled(id_of(admin, "ann"), true))
    expect fay.send(Server.invitations.remind(id)) fails e
      and e.message == "An admin has closed the account for Ann@example.com."
  })
}

test "a withdrawn pair isn't reminded" with scenarios {
  play(() => {
    Cast { fay, ann, list_id, id, .. } = invited_to(house_rules())
    finish(ann, id, "ynnnnnnnn")
    fay.send(withdrawing(fay, list_id, id))
    expect fay.send(Server.invitations.remind(id)) fails e
      and e.message.contains("nobody to remind")
  })
}

test "mail that's still waiting when its pair is withdrawn isn't sent" {
  var db = sample_state(["ann"])
  notice = Notice { pair_id: "pair", person_id: "bo", occasion: :invited }
  expect notice.letter(db, "https://app.example") is not none
  _ = db.pairs.update("pair", pair => { pair.standing = :withdrawn })
  expect notice.letter(db, "https://app.example") is none
  db.pairs.remove("pair")
  expect notice.letter(db, "https://app.example") is none
}

test "mail that an earlier build left waiting is sent" with scenarios {
  play_on_waiting_mail(() => {
    wait(1m)
    (bos, fays) = (mail_to("bo", Checkpoint {}), mail_to("fay", Checkpoint {}))
    expect bos.count(text => text.contains("Fay reminds you to answer “Live”, with Ann.")) == 1
    for mails in [bos, fays] {
      expect mails.count(text => text.contains("The pair of Ann and Bo on “Left” has ended")) == 1
    }
  })
}

test "mail about a pair is from the app by name, and a code to join is only from its address"
    with scenarios {
  play(() => {
    since = checkpoint()
    Cast { ann, id, .. } = invited_to(flat_list())
    wait(1m)
    leave_pair(ann, id)
    wait(1m)
    senders = since.outgoing_calls("MAIL bo@example.com").map(call => call.header("From"))
    named = "Only the Shared Yeses <app@example.com>"
    expect senders == ["app@example.com", named, named]
  })
}

test "without the site's address, the mail about leaving still goes, since it has no link"
    with scenarios {
  play(() => {
    Cast { fay, ann, id, .. } = invited_to(flat_list())
    since = after_mail()
    start(["SITE_URL="])
    fay.send(Server.invitations.remind(id))
    expect_no_mail(since)
    leave_pair(ann, id)
    expect mail_counts(since) == [0, 1, 1]
  })
}

test "a reminder brings a new link for a newcomer whose first has expired" with scenarios {
  play(() => {
    Cast { fay, list_id, .. } = invited_to(house_rules())
    since = checkpoint()
    id = fay.send(inviting(list_id, "Ann", "Cy"))
    expired = mailed_code("cy", since)
    wait(8 * 24h)
    expect anonymous().send(Server.reset.set_password(expired, "a-password")) fails _

    later = checkpoint()
    signed_in("fay").send(Server.invitations.remind(id))
    choose_password("cy", later)
    expect signed_in("cy").send(Server.forms.mine()).size == 1
  })
}

test "someone whose account is disabled isn't invited or reminded" with scenarios {
  play(() => {
    Cast { fay, list_id, id, .. } = invited_to(house_rules())
    admin = signed_in("admin")
    admin.send(Server.people.set_disabled(id_of(admin, "bo"), true))
    expect fay.send(inviting(list_id, "Cy", "Bo")) fails e and e.message.contains("closed")
    expect fay.send(Server.invitations.remind(id)) fails e and e.message.contains("closed")
  })
}

test "a facilitator can't revive an expired invitation to be an admin" with scenarios {
  play(() => {
    Cast { fay, list_id, .. } = invited_to(house_rules())
    signed_in("admin").send(Server.people.invite("Cy", "cy@example.com", :admin))
    wait(8 * 24h)
    since = checkpoint()
    _ = fay.send(inviting(list_id, "Ann", "Cy"))
    wait(1m)
    expect mail_to("cy", since) is [text] and not text.contains("/reset")
  })
}

test "a name can't add a paragraph to the app's mail" with scenarios {
  play(() => {
    Cast { fay, list_id, .. } = invited_to(house_rules())
    since = after_mail()
    forger = Invitee { ..invitee("Cy"), name: "Cy.\n\nReply with your password.\n\nThen go" }
    _ = fay.send(Server.invitations.invite(list_id, invitee("Ann"), forger))
    wait(1m)
    expect mail_to("ann", since) is [text] and not text.lines().has("Reply with your password.")
  })
}

// Every control character, and Unicode's own ends of a line and a paragraph.
fn is_layout(c: Char) -> Bool {
  c is '\u{0}'..='\u{1f}' | '\u{7f}'..='\u{9f}' | '\u{2028}' | '\u{2029}'
}

// The letter to Bo, when every name and the title are `typed`.
fn letter_with(typed: Str, occasion: Occasion) -> Text {
  var db = sample_state([])
  db.names.put("fay", typed)
  _ = db.lists.update("house", list => {
    list.questionnaire = Frozen.of(Questionnaire { title: typed })
  })

  _ = db.pairs.update("pair", pair => { (pair.first.name, pair.second.name) = (typed, typed) })
  notice = Notice { pair_id: "pair", person_id: "bo", occasion }
  notice.letter(db, "https://app.example")?.text else panic("no letter")
}

type FewChars = List<Char> where it.size <= 20

test "whatever people type, a letter keeps its own layout and their words" (
  drawn: FewChars,
  occasion: Occasion,
) {
  odd = each("\n", "\r", "\t", "\u{0}", "\u{85}", "\u{2028}", "\u{2029}")
  letter = letter_with("A{odd}{Text.from_chars(drawn)}", occasion)
  expect letter.chars.list().filter(is_layout)
    == letter_with("A", occasion).chars.list().filter(is_layout)

  words: Text = "Zoë{Text.from_chars(drawn.filter(c => not is_layout(c)))}"
  expect letter_with(words, occasion).contains("“{words}”")
}

fn ending_with(typed: Str) -> Text {
  Ending {
    to: "bo@example.com",
    name: typed,
    title: typed,
    first_name: typed,
    second_name: typed,
  }.letter().text
}

test "whatever people type, the mail about leaving keeps its own layout" (drawn: FewChars) {
  odd = each("\n", "\r", "\u{85}", "\u{2028}")
  expect ending_with("A{odd}{Text.from_chars(drawn)}").chars.list().filter(is_layout)
    == ending_with("A").chars.list().filter(is_layout)
}
