import test_tabs { css }
import server/scenarios { wait }
import ./invitations { House, house }
import ./lists { facilitator }
import ./main { play }

test "a facilitator invites a pair, after a mistake, and sees them listed"
    with scenarios, test_tabs {
  play(() => {
    House { fay, list_id, .. } = house()
    wait(1h)
    tab = fay.open_tab("/lists/{list_id}")
    expect not tab.is_visible("Edit") and not tab.is_visible("Delete")
    tab.click("Invite a pair")
    tab.type("One person's name", "Cy")
    tab.type("One person's email", "cy@example.com")
    tab.type("The other's name", "Di")
    tab.type("The other's email", "cy@example.com")
    tab.click("Send the invitations")
    expect tab.is_visible("A pair needs two different email addresses.")

    tab.type("The other's email", "di@example.com")
    tab.click("Send the invitations")
    expect tab.texts(css(".person > div"))
      == ["Cy Not yet", "Di Not yet", "Ann Not yet", "Bo Not yet"]
    expect tab.texts(css(".person small"))[..2] == ["cy@example.com", "di@example.com"]
    tab.click("Home")
    expect tab.is_visible("0 of 2 pairs finished")
  })
}

test "only its facilitator sees a list's pairs" with scenarios {
  play(() => {
    House { ann, list_id, .. } = house()
    expect ann.send(Server.pairs.on_list(list_id)) fails e and e.kind is :forbidden
    expect facilitator("gus").send(Server.pairs.on_list(list_id)) fails e and e.kind is :not_found
  })
}
