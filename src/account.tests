// Scenes get their users from `joined`, `signed_in` and `join_by_form`, and from people.tests.
import test_tabs { BrowserTab, open_tab }
import server/scenarios {
  Checkpoint, Reply, TestClient, anonymous, as_user, becomes_true, checkpoint, last_as_reply, wait,
}
import ./forms
import ./invitations { House, house, inviting }
import ./lists { house_rules }
import ./main { play, play_on_old_data }
import ./people

// `Server.FILE.NAME(…)` makes the call that the page would. A client's `send` sends it and returns
// the result, or fails as it would on the page. `post_call` returns the whole reply.
pub fn joined(name: Str) -> TestClient {
  since = checkpoint()
  _ = post_join(name, none)
  as_user(name).with_login(post_join(name, mailed_code(name, since)))
}

fn post_join(name: Str, code: Text?) -> Reply {
  anonymous().post_call(Server.account.join(name, "{name}@example.com", "a-password", code))
}

pub fn mail_to(name: Str, since: Checkpoint) -> List<Text> {
  since.outgoing_calls("MAIL {name.lower_ascii()}@example.com")
    .map(call => copy last_as_reply([call]).body)
}

// Returns the newest code that was mailed to them. Its mail starts with that, or with a link that
// ends in it, and the other mail starts with a greeting.
pub fn mailed_code(name: Str, since: Checkpoint) -> Text {
  expect becomes_true(20s, () => mail_to(name, since).any(text => not text.starts_with("Hello")))
  text = mail_to(name, since).last_where(it => not it.starts_with("Hello")) else never
  line = text.lines()[0]
  Text(line.cut('#').1 else line)
}

// The settings in `play` add an admin, who is `signed_in("admin")`.
pub fn signed_in(name: Str) -> TestClient {
  signing_in = Server.account.sign_in("{name}@example.com", "a-password")
  as_user(name).with_login(anonymous().post_call(signing_in))
}

pub fn join_by_form(tab: BrowserTab, name: Str) {
  tab.click("Create an account")
  tab.type("Email", "{name}@example.com")
  tab.type("Name", name)
  tab.type("Password", "a-password")
  since = checkpoint()
  tab.click("Join")
  tab.type("Code", mailed_code(name, since))
  tab.click("Join")
}

pub fn sign_in_by_form(tab: BrowserTab, name: Str, password: Str) {
  tab.type("Email", "{name}@example.com")
  tab.type("Password", password)
  tab.click("Sign in")
}

test "signing in takes the right password, which its owner can change" with scenarios, test_tabs {
  play(() => {
    (_, tab) = (joined("ann"), open_tab("/"))
    sign_in_by_form(tab, "ann", "a-wrong-one")
    expect tab.is_visible("Those details don't match an account.")
    sign_in_by_form(tab, "ann", "a-password")
    tab.visit("/account")
    tab.type("Current password", "a-password")
    tab.type("New password", "another-password")
    tab.click("Change password")
    expect tab.is_visible("Your password has been changed.")
  })
}

test "nobody joins without the code that was mailed to their address" with scenarios {
  play(() => {
    since = checkpoint()
    _ = post_join("ann", none)
    expect post_join("bo", mailed_code("ann", since)).contains("That code is wrong")
    expect anonymous().send(Server.account.sign_in("bo@example.com", "a-password")) fails _
  })
}

test "nobody joins with an address that can't be invited to a pair" with scenarios {
  play(() => {
    since = checkpoint()
    expect post_join("josé", none).contains("That isn't a valid email address.")
    wait(1m)
    expect since.outgoing_calls("MAIL").is_empty()

    (House { fay, list_id, .. }, jose) = (house(), joined("jose"))
    _ = fay.send(inviting(list_id, "Ann", "jose"))
    expect jose.send(Server.forms.mine()).size == 1
  })
}

table Piece  | text: Str {
  letter     | "q"
  capital    | "Q"
  digit      | "7"
  dot        | "."
  hyphen     | "-"
  underscore | "_"
  plus       | "+"
  slash      | "/"
  apostrophe | "'"
  space      | " "
  accent     | "é"
}

type Pieces = List<Piece> where it.size <= 2

test "joining, an admin's invitation and a pair's take the same addresses" (
  drawn: [(Pieces, Pieces); 8],
) with scenarios {
  set_time_limit(2m)
  play(() => {
    admin = signed_in("admin")
    list_id = admin.send(Server.lists.create(house_rules()))
    for i, (local_part, domain) in drawn {
      address =
        "a{i}{local_part.map(it => it.text).join("")}@b{domain.map(it => it.text).join("")}.com"
      since = checkpoint()
      joining = anonymous().post_call(Server.account.join("Cy", address, "a-password", none))
      adding = admin.post_call(Server.people.invite("Cy", address, :member))

      // This is sent as text, since an Invitee can't hold a bad address.
      pairing = admin.post(
        "/_calls/invitations/invite",
        """
          \{"list_id": "{list_id}", "first": \{"name": "Cy", "email": "{address}"},
          "second": \{"name": "Di", "email": "di@example.com"}}
          """,
      )
      expect pairing.status() is 200 | 400
      expect joining.status() == pairing.status() and adding.status() == pairing.status()
      wait(5s)
      expect since.outgoing_calls("MAIL").is_empty() == (pairing.status() == 400)
    }
  })
}

test "someone who has already joined with such an address still signs in" with scenarios {
  play_on_old_data(() => {
    signing_in = anonymous().post_call(Server.account.sign_in("josé@example.com", "a-password"))
    expect as_user("jose").with_login(signing_in).send(Server.account.me()).name == "José"
  })
}

test "a facilitator's new name is the one that their pairs see" with scenarios, test_tabs {
  play(() => {
    House { fay, ann, id, .. } = house()
    tab = fay.open_tab("/account")
    tab.type("Your name", "Fay Okafor")
    tab.click("Change name")
    expect ann.send(Server.forms.one(id)).facilitator == "Fay Okafor"
  })
}
