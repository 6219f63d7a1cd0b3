import test_tabs { css, open_tab }
import server/scenarios { anonymous, checkpoint, wait }
import ./account { join_by_form, joined, mail_to, mailed_code, sign_in_by_form, signed_in }
import ./invitations { House, house, inviting }
import ./main { play }
import ./pairs { withdrawing }

test "a mailed link replaces a forgotten password, and works once" with scenarios, test_tabs {
  play(() => {
    (old_session, tab, since) = (joined("ann"), open_tab("/"), checkpoint())
    tab.click("Forgot your password?")
    tab.type("Email", "ann@example.com")
    tab.click("Send a link")
    code = mailed_code("ann", since)

    tab.visit("/reset#{code}")
    tab.type("Password", "another-password")
    tab.click("Set password")
    tab.click("Sign in with it")
    sign_in_by_form(tab, "ann", "another-password")
    expect tab.is_visible("Sign out")
    expect old_session.send(Server.account.me()) fails e and e.kind is :signed_out
    expect anonymous().send(Server.reset.set_password(code, "a-third-password")) fails _
  })
}

test "an invitee who let the week pass gets in by asking for a link" with scenarios, test_tabs {
  play(() => {
    (House { fay, list_id, .. }, since) = (house(), checkpoint())
    fay.send(withdrawing(fay, list_id, fay.send(inviting(list_id, "Ann", "Cy"))))
    expired = mailed_code("cy", since)
    wait(8 * 24h)

    (tab, later) = (open_tab("/forgot-password"), checkpoint())
    tab.type("Email", "cy@example.com")
    for _ in 0..2 {
      tab.click("Send a link")
      wait(1m)
    }

    expect mail_to("cy", later).size == 1
    tab.close()
    expect anonymous().send(Server.reset.set_password(expired, "a-password")) fails _
    wait(7 * 24h - 1h)
    anonymous().send(Server.reset.set_password(mailed_code("cy", later), "a-password"))
    expect signed_in("cy").send(Server.account.me())
      == account.Me { name: "Cy", is_facilitator: false, is_admin: false }
  })
}

test "an invitee who tries to join is told how to get a link" with scenarios, test_tabs {
  play(() => {
    House { fay, list_id, .. } = house()
    _ = fay.send(inviting(list_id, "Ann", "Cy"))
    wait(8 * 24h)
    tab = open_tab("/")
    join_by_form(tab, "cy")
    expect tab.has_text(css("form"), "press “Forgot your password?”")
  })
}
