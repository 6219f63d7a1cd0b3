import test_tabs { css, open_tab }
import server/scenarios { anonymous, checkpoint, kill, move_clock, set_disk_fault, start, wait }
import ./account
import ./helpers {
  Cast, at_once, choose_password, create_list, expect_no_mail, house_rules, id_of, invited_to,
  inviting, join_by_form, joined, mail_to, mailed_code, play, sign_in_by_form, signed_in,
  withdrawing,
}
import ./people
import ./roles { Role }

test "a mailed link replaces a forgotten password, and works once" with scenarios, test_tabs {
  play(() => {
    (old_session, tab, since) = (joined("ann"), open_tab("/"), checkpoint())
    tab.click("Forgot your password?")
    tab.type("Email", "ann@example.com")
    tab.click("Send a link")
    code = mailed_code("ann", since)

    tab.visit("/reset#{code}")
    tab.type("Password", "another-password")
    tab.click("Set password")
    tab.click("Sign in with it")
    sign_in_by_form(tab, "ann", "another-password")
    expect tab.is_visible("Sign out")
    expect old_session.send(Server.account.me()) fails e and e.kind is :signed_out
    expect anonymous().send(Server.reset.set_password(code, "a-third-password")) fails _
  })
}

test "an invitee who let the week pass gets in by asking for a link" with scenarios, test_tabs {
  play(() => {
    (Cast { fay, list_id, .. }, since) = (invited_to(house_rules()), checkpoint())
    fay.send(withdrawing(fay, list_id, fay.send(inviting(list_id, "Ann", "Cy"))))
    expired = mailed_code("cy", since)
    wait(8 * 24h)

    (tab, later) = (open_tab("/forgot-password"), checkpoint())
    tab.type("Email", "cy@example.com")
    for _ in 0..2 {
      tab.click("Send a link")
      wait(1m)
    }

    expect mail_to("cy", later).size == 1
    tab.close()
    expect anonymous().send(Server.reset.set_password(expired, "a-password")) fails _
    wait(7 * 24h - 1h)
    choose_password("cy", later)
    expect signed_in("cy").send(Server.account.me())
      == account.Me { name: "Cy", is_facilitator: false, is_admin: false }
  })
}

test "an invitee who tries to join is told how to get a link" with scenarios, test_tabs {
  play(() => {
    Cast { fay, list_id, .. } = invited_to(house_rules())
    _ = fay.send(inviting(list_id, "Ann", "Cy"))
    wait(8 * 24h)
    tab = open_tab("/")
    join_by_form(tab, "cy")
    expect tab.has_text(css("form"), "press “Forgot your password?”")
  })
}

type Origin = never_came | joined | paired | added(Role)
type Change = set_role(Role) | set_disabled(Bool)

test "whatever has happened to an account, asking gets a link just if it should, and one reply"
    with scenarios {
  set_time_limit(5m)
  origin: Origin =
    each(:never_came, :joined, :paired, :added(:member), :added(:facilitator), :added(:admin))
  changes: List<Change> = each(
    [],
    [:set_role(:facilitator)],
    [:set_role(:member)],
    [:set_disabled(true)],
    [:set_disabled(true), :set_disabled(false)],
  )

  is_late = each(false, true)
  play(() => {
    admin = signed_in("admin")
    var role = Role.member, is_disabled = false
    match origin {
      :never_came => {}
      :joined => _ = joined("cy")
      :paired => _ = admin.send(inviting(create_list(admin, house_rules()), "cy", "di"))
      :added(given) => {
        admin.send(Server.people.invite("cy", "cy@example.com", given))
        role = given
      }
    }

    wait(1m)
    for change in changes {
      if origin is :never_came { break }
      match change {
        :set_role(given) => {
          admin.send(Server.people.set_role(id_of(admin, "cy"), given))
          role = given
        }
        :set_disabled(chosen) => {
          admin.send(Server.people.set_disabled(id_of(admin, "cy"), chosen))
          is_disabled = chosen
        }
      }
    }

    move_clock(if is_late { 8 * 24h } else { 1h })
    since = checkpoint()
    reply = anonymous().post_call(Server.reset.send_link("cy@example.com"))
    expect reply.status() == 200 and reply.body == "null"
    wait(1m)

    // Disabling someone ends their invitation, as a week does.
    has_ended = is_late or changes.has(:set_disabled(true))
    is_for_an_admin = origin is not :joined and role is not :member and has_ended
    if origin is :never_came or is_disabled or is_for_an_admin {
      expect mail_to("cy", since).is_empty()
    } else {
      expect mail_to("cy", since).size == 1
      choose_password("cy", since)
      expect signed_in("cy").send(Server.account.me()).is_facilitator == (role is not :member)
    }
  })
}

fn add_late_invitee() {
  signed_in("admin").send(Server.people.invite("Cy", "cy@example.com", :member))
  wait(1m)
  move_clock(8 * 24h)
}

fn ask(address: Str) -> scenarios.Reply { anonymous().post_call(Server.reset.send_link(address)) }

test "an invitee gets a link at most every ten minutes, however it's asked for" with scenarios {
  play(() => {
    since = checkpoint()
    if each(true, false) {
      Cast { fay, list_id, .. } = invited_to(house_rules())
      _ = fay.send(inviting(list_id, "Ann", "Cy"))
    } else {
      signed_in("admin").send(Server.people.invite("Cy", "cy@example.com", :member))
    }

    for count in 1..=3 {
      wait(9m)
      kill()
      start([])
      _ = ask("cy@example.com")
      wait(70s)
      expect mail_to("cy", since).count(text => text.contains("/reset#")) == count
      for address in [" cy@example.com\n", "CY@example.com", "cy@example.com"] {
        _ = ask(address)
        wait(5s)
      }
    }
  })
}

test "several requests at once bring a late invitee one link" with scenarios {
  play(() => {
    add_late_invitee()
    simulate(only: [], () => {
      since = checkpoint()
      asking = anonymous().new_call(Server.reset.send_link("cy@example.com"))
      expect at_once(List.filled(4, asking)).all(reply => reply.status() == 200)
      wait(1m)
      expect mail_to("cy", since).size == 1
    })
  })
}

const three_kinds: List<Text> = ["nobody@example.com", "admin@example.com", "cy@example.com"]

test "a full disk, or the limit on requests, refuses every address alike" with scenarios {
  play(() => {
    add_late_invitee()
    is_full = each(true, false)
    if is_full {
      set_disk_fault(:full)
    } else {
      for _ in 0..60 { expect ask("nobody@example.com").status() == 200 }
    }

    since = checkpoint()
    replies = three_kinds.map(address => ask(address))
    expect replies[0].contains(if is_full { "no room" } else { "too many attempts" })
    expect replies.all(it => it.status() == replies[0].status() and it.body == replies[0].body)
    set_disk_fault(:ok)
    expect_no_mail(since)
  })
}

test "every address waits as long for the disk" with scenarios {
  play(() => {
    add_late_invitee()
    _ = ask("di@example.com")  // The first save after the clock's jump is slower, whoever it's for.
    wait(1m)
    set_disk_fault(:slow(2s))
    times = three_kinds.map(address => {
      wait(1m)
      began = checkpoint().at
      _ = ask(address)
      checkpoint().at - began
    })

    expect times.map(ms => ms / 1000) == [4, 4, 4]
  })
}
