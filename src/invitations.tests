import calls { Edit, Seen }
import test_tabs { css }
import server/scenarios { checkpoint }
import ../share/ideas { Questionnaire }
import ./account
import ./helpers {
  Cast, at_once, choose_password, create_list, expect_no_mail, facilitator, house_rules, invited_to,
  inviting, numbered_list, play, play_on_loose_limits, play_on_two_cats, short_list, signed_in,
}
import ./lists
import ./people

test "someone with no account is mailed a link to choose a password" with scenarios {
  play(() => {
    Cast { fay, list_id, .. } = invited_to(house_rules())
    since = checkpoint()
    _ = fay.send(inviting(list_id, "Ann", "Cy"))
    choose_password("cy", since)
    expect signed_in("cy").send(Server.account.me()).name == "Cy"
  })
}

test "a pair is two people, who answer a list once, and neither is its facilitator" with scenarios {
  play(() => {
    Cast { fay, list_id, .. } = invited_to(house_rules())
    expect fay.send(inviting(list_id, "Cy", "CY")) fails e and e.message.contains("two different")
    expect fay.send(inviting(list_id, "bo", "ANN")) fails e and e.message.contains("already")
    expect fay.send(inviting(list_id, "Fay", "Cy")) fails e and e.message.contains("your own list")
    expect fay.send(inviting(list_id, "Cy", "fay")) fails e and e.message.contains("your own list")

    // A refused invitation leaves no account behind.
    expect signed_in("admin").send(Server.people.list()).size == 4
  })
}

test "only a list's own facilitator invites to it" with scenarios {
  play(() => {
    Cast { ann, list_id, .. } = invited_to(house_rules())
    expect ann.send(inviting(list_id, "Cy", "Bo")) fails e and e.kind is :forbidden
    expect signed_in("admin").send(inviting(list_id, "Cy", "Bo")) fails e and e.kind is :not_found
  })
}

test "nobody is invited to a list on which yeses or willings aren't few" with scenarios, test_tabs {
  play(() => {
    (fay, admin) = (facilitator(), signed_in("admin"))
    (size, yeses, willings, advice) = each(
      (8, 3, 3, "needs at least 9 ideas"),
      (9, 3, 6, "needs at least 18 ideas"),
      (11, 1, 4, "needs at least 12 ideas"),
      (98, 33, 0, "needs at least 99 ideas"),
      (100, 34, 0, "lower the limit to 33 or fewer"),
      (100, 1, 34, "lower the limit to 33 or fewer"),
    )

    (list_id, since) = (create_list(fay, numbered_list(size, yeses, willings)), checkpoint())
    expect fay.send(inviting(list_id, "Ann", "Bo")) fails e
      and e.message.contains(advice)
      and e.message.contains("lower") == (size == 100)
    expect_no_mail(since)
    expect admin.send(Server.people.list()).size == 2

    tab = fay.open_tab("/lists/{list_id}")
    expect tab.has_text(css(".alert"), advice) and tab.is_disabled("Invite a pair")
  })
}

test "a pair is invited to a list whose limits are a third of its ideas, or to a sample"
    with scenarios {
  play(() => {
    fay = facilitator()
    for list in [numbered_list(9, 3, 3), numbered_list(12, 1, 4), numbered_list(100, 33, 33)] {
      _ = create_list(fay, list)
    }

    fay.send(Server.lists.add_samples())
    for list in fay.send(Server.lists.mine()) { _ = fay.send(inviting(list.id, "Ann", "Bo")) }
    expect fay.send(Server.lists.mine()).map(it => it.pair_count) == [1, 1, 1, 1, 1]
  })
}

test "a list that took a pair under looser limits takes no more" with scenarios, test_tabs {
  play_on_loose_limits(() => {
    fay = signed_in("fay")
    list_id = fay.send(Server.lists.mine())[0].id
    expect fay.send(inviting(list_id, "Cy", "Di")) fails e
      and e.message.contains("at least 9 ideas")
    expect fay.open_tab("/lists/{list_id}").has_text(css(".alert"), "Its pairs carry on.")
  })
}

test "a list needs room for what both may add, which doesn't count toward its length"
    with scenarios, test_tabs {
  play(() => {
    fay = facilitator()
    (size, limit, additions, advice) = each(
      (91, 3, 5, "may have at most 90."),
      (99, 3, 1, "may have at most 98."),
      (8, 3, 5, "needs at least 9 ideas"),
      (90, 31, 5, "lower the limit to 30 or fewer"),
    )

    list_id = create_list(fay, numbered_list(size, limit, limit, additions: additions))
    expect fay.send(inviting(list_id, "Ann", "Bo")) fails e and e.message.contains(advice)
    tab = fay.open_tab("/lists/{list_id}")
    expect tab.has_text(css(".alert"), advice) and tab.is_disabled("Invite a pair")

    _ = fay.send(inviting(create_list(fay, numbered_list(90, 30, 30, additions: 5)), "Ann", "Bo"))
  })
}

test "a list that has a title twice saves, but nobody is invited to it" with scenarios, test_tabs {
  play(() => {
    (titles, named) =
      each((["Cat", " CAT", "Dog"], "“Cat”"), (["\u{a0}Café ", "Dog", "cafe\u{301}"], "“Café”"))

    fay = facilitator()
    list_id = create_list(fay, short_list(titles))
    expect fay.send(inviting(list_id, "Ann", "Bo")) fails e and e.message.contains(named)

    tab = fay.open_tab("/lists/{list_id}")
    expect tab.has_text(css(".alert"), "{named} more than once")
      and tab.is_disabled("Invite a pair")
  })
}

test "a list that took a pair with a title twice takes no more" with scenarios, test_tabs {
  play_on_two_cats(() => {
    fay = signed_in("fay")
    list_id = fay.send(Server.lists.mine())[0].id
    expect fay.send(inviting(list_id, "Cy", "Di")) fails e and e.message.contains("“Cat”")
    expect fay.open_tab("/lists/{list_id}").has_text(css(".alert"), "Its pairs carry on.")
  })
}

test "a list can't be edited or deleted once a pair is invited" with scenarios {
  play(() => {
    Cast { fay, list_id, .. } = invited_to(house_rules())
    changed = each(
      Questionnaire { ..house_rules(), yeses: 1 },
      Questionnaire { ..house_rules(), additions: 1 },
    )

    change = Edit.of(house_rules(), changed)
    expect fay.send(Server.lists.update(list_id, change)) fails e
      and e.message.contains("Make a copy")
    expect fay.send(Server.lists.delete(list_id, Seen.of(house_rules()))) fails e
      and e.kind is :invalid
  })
}

test "two invitations for the same pair at once make one pair" with scenarios {
  play(() => {
    simulate(only: [], () => {
      Cast { fay, list_id, .. } = invited_to(house_rules())
      both = [inviting(list_id, "Cy", "Di"), inviting(list_id, "Di", "Cy")]
      replies = at_once(both.map(call => fay.new_call(call)))
      expect replies.count(reply => reply.status() == 200) == 1
      expect replies.count(reply => reply.contains("already been invited")) == 1
    })
  })
}
