// The way out of a pair that has no results yet.
import calls { Seen }
import router
import widgets/dialog
import ../../src/forms { OwnForm }
import ../../src/leaving

pub view LeaveButton(id: Text, own: OwnForm) {
  action leave() {
    skip if running

    // allow(unchecked-edit): this is read as the question is worded, which says what a seal changes.
    seen_seal = Seen.of(own.is_sealed or own.partner.is_sealed)
    if await dialog.confirm(
      "Leave this pair?",
      "It ends for you both. {what_is_lost(own)} {own.partner.name} and {own.facilitator} will be mailed that one of you left. The mail doesn't say which.",
      accept: "Leave",
      is_destructive: true,
    ) {
      await Server.leaving.leave(id, seen_seal)
      router.replace("/")
    }
  }

  <div class="leaving">
    <button class="link" on.click={leave()}>"Leave this pair"</button>
  </div>
}

fn what_is_lost(own: OwnForm) -> Text {
  if own.is_sealed {
    "Any marks that {own.partner.name} has made will be erased. Your {what_a_seal_keeps}"
  } else if own.partner.is_sealed {
    "Any marks that you've made will be erased. {own.partner.name}'s {what_a_seal_keeps}"
  } else if own.questionnaire.additions > 0 {
    "Any marks that either of you has made, and any ideas that either has added, will be erased."
  } else {
    "Any marks that either of you has made will be erased."
  }
}

const what_a_seal_keeps = "sealed form and all of its ideas are kept, but nobody can open it, and you two can't answer this list again."
