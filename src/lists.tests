import test_tabs { css }
import server/scenarios { anonymous }
import ../share/ideas { Idea }
import ./helpers {
  create_list, facilitator, flat_list, house_rules, invited, joined, play, press, signed_in,
}
import ./people

test "a facilitator sees their own lists, newest first" with scenarios, test_tabs {
  play(() => {
    fay = facilitator()
    _ = create_list(fay, house_rules())
    _ = create_list(fay, Questionnaire { title: "Our shop" })
    _ = facilitator("gus").send(Server.lists.create(Questionnaire { title: "Our trip" }))
    tab = fay.open_tab("/")
    expect tab.texts(css(".tile h3")) == ["Our shop", "Our house"]
    expect tab.texts(css(".tile p")) == ["0 ideas", "9 ideas"]
  })
}

test "a member or a visitor can't write a list" with scenarios {
  play(() => {
    creating = Server.lists.create(house_rules())
    expect joined("ann").send(creating) fails e and e.message.starts_with("Only a facilitator")
    expect anonymous().send(creating) fails e and e.kind is :signed_out
  })
}

test "a facilitator writes a list, edits it and deletes it" with scenarios, test_tabs {
  play(() => {
    tab = facilitator().open_tab("/")
    tab.click("New list")
    tab.type("Title", "Our shop")
    tab.type("New ideas", "Open Sundays\n\n  Hire help \nSell online\nRepaint")
    tab.click("Add to the list")
    tab.click("Save the list")
    expect tab.texts(css(".ideas span")) == ["Open Sundays", "Hire help", "Sell online", "Repaint"]
    expect tab.has_text(css(".alert"), "needs at least 9 ideas")

    tab.click("Edit")
    tab.click("Remove idea 2")
    tab.type("Detail of idea 2", "Just the mugs")
    tab.type("Yeses", "1")
    tab.type("Willings", "0")
    tab.click("Save the list")
    expect tab.texts(css(".ideas span")) == ["Open Sundays", "Sell online", "Repaint"]
    expect tab.is_visible("Just the mugs") and tab.count(css(".alert")) == 0
    expect tab.is_visible("3 ideas, with 1 yes and 0 willings each")

    tab.click("Delete")
    tab.click("Delete the list")
    expect tab.address() == "/" and not tab.is_visible("Our shop")
  })
}

test "a list lets each person add from 0 to 5 ideas, and so does its copy"
    with scenarios, test_tabs {
  expect samples.all().all(sample => sample.additions == 0)
  play(() => {
    (fay, field) = (facilitator(), "Ideas each person may add")
    tab = fay.open_tab("/new-list")
    expect tab.value(field) == "0"
    tab.type("Title", "Our shop")
    tab.type(field, "6")
    tab.click("Save the list")
    expect tab.is_visible("Choose a number from 0 to 5.")

    tab.type(field, "5")
    tab.click("Save the list")
    expect tab.has_text(css("hgroup"), "Each person may add 5 ideas.")
    tab.click("Make a copy")
    expect tab.value(field) == "5"

    for additions in [-1, 6] {
      body = `{"questionnaire": {"title": "Our shop", "additions": N}}`.replace("N", "{additions}")
      reply = fay.post("/_calls/lists/create", body)
      expect reply.status() == 400 and reply.contains("from 0 to 5")
    }
  })
}

test "ideas are put in order with the keys" with scenarios, test_tabs {
  set_time_limit(2m)  // This one needs Chromium.
  play(() => {
    fay = facilitator()
    tab = fay.open_tab("/lists/{create_list(fay, house_rules())}/edit")
    tab.press_in("Move Dinners", "space")
    for key in ["down", "down", "space"] { tab.press(key) }
    tab.click("Save the list")
    expect tab.texts(css(".ideas span"))
      == ["Garden", "Cat", "Dinners", "Parties", "Cleaner", "Piano", "Bikes", "Books", "Games"]
  })
}

test "a mistake in a list is explained, and what was typed stays" with scenarios, test_tabs {
  play(() => {
    tab = facilitator().open_tab("/new-list")
    tab.type("Title", "Our shop")
    tab.type("New ideas", "a".repeat(121))
    tab.click("Add to the list")
    tab.type("Yeses", "0")
    tab.click("Save the list")
    expect tab.is_visible("Enter from 1 to 120 characters.")
    expect tab.is_visible("Choose a number from 1 to 99.") and tab.value("Title") == "Our shop"
  })
}

test "a list isn't edited or deleted by someone else, or from a screen that's behind"
    with scenarios {
  play(() => {
    fay = facilitator()
    id = create_list(fay, house_rules())
    renaming = Server.lists.update(id, Edit.of(house_rules(), Questionnaire { title: "Late" }))
    deleting = Server.lists.delete(id, Seen.of(house_rules()))
    gus = facilitator("gus")
    expect gus.send(renaming) fails e and e.kind is :not_found
    expect gus.send(deleting) fails e and e.kind is :not_found

    _ = fay.send(Server.lists.update(id, Edit.of(house_rules(), Questionnaire { title: "First" })))
    expect fay.send(renaming) fails e and e.code == "changed_elsewhere"
    expect fay.send(deleting) fails e and e.code == "changed_elsewhere"
  })
}

test "an unsaved list lasts through a reload, but not through Cancel" with scenarios, test_tabs {
  play(() => {
    tab = facilitator().open_tab("/new-list")
    tab.type("New ideas", "Hire help")
    tab.click("Add to the list")
    tab.reload()
    expect tab.value("Idea 1") == "Hire help"
    tab.click("Cancel")
    tab.click("New list")
    expect tab.is_visible("Ideas (0)")
  })
}

test "a facilitator starts from the samples, and copies one" with scenarios, test_tabs {
  expect samples.all().all(sample => sample.takes_pairs())
  play(() => {
    tab = facilitator().open_tab("/")
    tab.click("Start with two sample lists")
    tab.click(css("h3", text: "New housemates"))
    tab.click("Make a copy")
    tab.click("Remove idea 1")
    tab.click("Save the list")
    tab.click("Home")
    expect tab.texts(css(".tile h3"))
      == ["New housemates (copy)", "New housemates", "Going into business"]
    expect tab.texts(css(".tile p")) == ["13 ideas", "14 ideas", "12 ideas"]
    expect joined("ann").send(Server.lists.add_samples()) fails e and e.kind is :forbidden
  })
}

test "a copy's title says that it's a copy, if there's room" with scenarios, test_tabs {
  play(() => {
    (title, ending) = each(("a".repeat(113), " (copy)"), ("a".repeat(114), ""))
    fay = facilitator()
    tab = fay.open_tab("/lists/{create_list(fay, Questionnaire { ..flat_list(), title })}")
    tab.click("Make a copy")
    expect fay.send(Server.lists.mine()).map(it => it.title) == ["{title}{ending}", title]
  })
}

test "ideas that were typed but not yet added are saved too, up to the limit"
    with scenarios, test_tabs {
  play(() => {
    tab = facilitator().open_tab("/new-list")
    tab.type("Title", "Everything")
    tab.type("New ideas", "An idea\n".repeat(101))
    tab.click("Save the list")
    expect tab.has_text(css("form"), "A list can have up to 100 different ideas.")
    press(tab, ["Remove idea 101", "Save the list"])
    expect tab.count(css(".ideas li")) == 100
  })
}

test "the longest list can be saved and edited" with scenarios {
  play(() => {
    (fay, title, detail) = (facilitator(), "🌻".repeat(120), "🌻".repeat(500))
    longest = Questionnaire {
      title,
      introduction: detail,
      ideas: List.filled_by(100, id => Idea { id, title, detail }),
    }

    id = create_list(fay, longest)
    expect fay.send(Server.lists.update(id, Edit.of(longest, Questionnaire {
      ..longest,
      yeses: 9,
    }))).yeses == 9
  })
}

test "a facilitator who has been demoted can't open their lists" with scenarios {
  play(() => {
    (fay, fay_id) = invited("fay", :facilitator)
    id = create_list(fay, house_rules())
    signed_in("admin").send(Server.people.set_role(fay_id, :member))
    expect fay.send(Server.lists.mine()).is_empty()
    expect fay.send(Server.lists.one(id)) fails e and e.kind is :forbidden
  })
}
