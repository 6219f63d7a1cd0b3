// Scenes run the real main on a simulated network, disk and clock. forms.tests has examples.
import server/scenarios { anonymous, checkpoint }
import ./account { joined }  // so that stet eval has it
import ./account { mailed_code }
import ./reset

// Starts the server and runs a scene. Put any settings that the server needs here, as in "LIMIT=5".
pub fn play(scene: fn()) { play_on([], scene) }

// These were saved by the build of commit c26cbea, whose rules were looser. Fay is a facilitator,
// and Ann, Bo and José have joined. Ann and Bo have finished "Our trip", and have a next step.
// They're also on "Our house", which has 6 ideas, 3 yeses and 2 willings. Ann has sealed "ywyywn"
// there, and Fay has withdrawn the pair.
const old_state_0: [u8] = embed "../test/old_data/state.0"
const old_state_1: [u8] = embed "../test/old_data/state.1"

pub fn play_on_old_data(scene: fn()) {
  play_on_saved(old_state_0, old_state_1, ["admin", "fay", "ann", "bo", "josé"], scene)
}

// These were saved by the build of commit 5be75b5, before people could add ideas. Fay's list has
// Piano, Cat and Cat, with 1 yes and 1 willing. Ann has sealed "wny", and Bo has marked "y-w".
const two_cats_0: [u8] = embed "../test/old_data/two_cats/state.0"
const two_cats_1: [u8] = embed "../test/old_data/two_cats/state.1"

pub fn play_on_two_cats(scene: fn()) {
  play_on_saved(two_cats_0, two_cats_1, ["fay", "ann", "bo"], scene)
}

// These were saved by the build of commit 547b60d, which told a curly apostrophe from a straight
// one. Ann and Bo are on three of Fay's lists, which have 1 yes and 1 willing:
// - "Listed" has Piano and both spellings of Mum's visits. Ann has marked "--y", and Bo "-y-".
// - "Opened" has opened, with the curly one and Bees added. Bees has U+200B in front of it.
// - "Waiting" has the same ideas as "Listed", and only Ann has handed in, with Bees.
// Bo has left a fourth after Ann sealed. Fay and Al are admins, and Al has invited Di as another.
const look_alikes_0: [u8] = embed "../test/old_data/look_alikes/state.0"
const look_alikes_1: [u8] = embed "../test/old_data/look_alikes/state.1"

pub fn play_on_look_alikes(scene: fn()) {
  play_on_saved(look_alikes_0, look_alikes_1, ["fay", "ann", "bo"], scene)
}

fn play_on_saved(state_0: [u8], state_1: [u8], names: [Str], scene: fn()) {
  play_on([("data/state.0", state_0), ("data/state.1", state_1)], () => {
    // A scene can't check a real password's hash, so each of them sets theirs again.
    for name in names {
      since = checkpoint()
      anonymous().send(Server.reset.send_link("{name}@example.com"))
      anonymous().send(Server.reset.set_password(mailed_code(name, since), "a-password"))
    }

    scene()
  })
}

fn play_on(files: [(Str, [u8])], scene: fn()) {
  settings: [Str] = [
    "ADMIN_EMAIL=admin@example.com",
    "ADMIN_PASSWORD=a-password",
    "SMTP={scenarios.mail_relay_address("smtp")}",
    "MAIL_FROM=app@example.com",
    "SITE_URL=https://app.example",
  ]

  scenarios.run(main, settings: settings, files: files, scene)
}
