import test_tabs { open_tab }
import server/scenarios { anonymous, as_user, checkpoint, wait }
import ./forms
import ./helpers {
  Cast, create_list, expect_no_mail, house_rules, invited_to, inviting, joined, mailed_code, play,
  play_on_loose_limits, post_join, sign_in_by_form, signed_in,
}
import ./people

test "signing in takes the right password, which its owner can change" with scenarios, test_tabs {
  play(() => {
    (_, tab) = (joined("ann"), open_tab("/"))
    sign_in_by_form(tab, "ann", "a-wrong-one")
    expect tab.is_visible("Those details don't match an account.")
    sign_in_by_form(tab, "ann", "a-password")
    tab.visit("/account")
    tab.type("Current password", "a-password")
    tab.type("New password", "another-password")
    tab.click("Change password")
    expect tab.is_visible("Your password has been changed.")
  })
}

test "nobody joins without the code that was mailed to their address" with scenarios {
  play(() => {
    since = checkpoint()
    _ = post_join("ann", none)
    expect post_join("bo", mailed_code("ann", since)).contains("That code is wrong")
    expect anonymous().send(Server.account.sign_in("bo@example.com", "a-password")) fails _
  })
}

test "nobody joins with an address that can't be invited to a pair" with scenarios {
  play(() => {
    since = checkpoint()
    expect post_join("josé", none).contains("That isn't a valid email address.")
    expect_no_mail(since)

    (Cast { fay, list_id, .. }, jose) = (invited_to(house_rules()), joined("jose"))
    _ = fay.send(inviting(list_id, "Ann", "jose"))
    expect jose.send(Server.forms.mine()).size == 1
  })
}

table Piece  | text: Str {
  letter     | "q"
  capital    | "Q"
  digit      | "7"
  dot        | "."
  hyphen     | "-"
  underscore | "_"
  plus       | "+"
  slash      | "/"
  apostrophe | "'"
  space      | " "
  accent     | "é"
}

type Pieces = List<Piece> where it.size <= 2

test "joining, an admin's invitation and a pair's take the same addresses" (
  drawn: [(Pieces, Pieces); 8],
) with scenarios {
  set_time_limit(2m)
  play(() => {
    admin = signed_in("admin")
    list_id = create_list(admin, house_rules())
    for i, (local_part, domain) in drawn {
      address =
        "a{i}{local_part.map(it => it.text).join("")}@b{domain.map(it => it.text).join("")}.com"
      since = checkpoint()
      joining = anonymous().post_call(Server.account.join("Cy", address, "a-password", none))
      adding = admin.post_call(Server.people.invite("Cy", address, :member))

      // This is sent as text, since an Invitee can't hold a bad address.
      pairing = admin.post(
        "/_calls/invitations/invite",
        """
          \{"list_id": "{list_id}", "first": \{"name": "Cy", "email": "{address}"},
          "second": \{"name": "Di", "email": "di@example.com"}}
          """,
      )
      expect pairing.status() is 200 | 400
      expect joining.status() == pairing.status() and adding.status() == pairing.status()
      wait(5s)
      expect since.outgoing_calls("MAIL").is_empty() == (pairing.status() == 400)
    }
  })
}

test "someone who has already joined with such an address still signs in" with scenarios {
  play_on_loose_limits(() => {
    signing_in = anonymous().post_call(Server.account.sign_in("josé@example.com", "a-password"))
    expect as_user("jose").with_login(signing_in).send(Server.account.me()).name == "José"
  })
}

test "a facilitator's new name is the one that their pairs see" with scenarios, test_tabs {
  play(() => {
    Cast { fay, ann, id, .. } = invited_to(house_rules())
    tab = fay.open_tab("/account")
    tab.type("Your name", "Fay Okafor")
    tab.click("Change name")
    expect ann.send(Server.forms.one(id)).facilitator == "Fay Okafor"
  })
}
