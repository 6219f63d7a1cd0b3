// What a facilitator can do with a pair that hasn't finished.
import calls
import icons { Icon }
import widgets/dialog
import widgets/menus { Menu, MenuItem }
import widgets/toasts
import ../../src/invitations
import ../../src/pairs { Progress }

pub view PairMenu(pair: Progress, may_add: Bool) {
  live names: Text = "{pair.first.name} and {pair.second.name}"
  live decision = calls.deciding_on(pair)

  action remind() {
    skip if running

    await Server.invitations.remind(pair.id)
    toasts.show("A reminder is on its way.", kind: :success)
  }

  action withdraw() {
    skip if running

    detail = if pair.first.is_sealed or pair.second.is_sealed {
      "Neither can open their form unless you restore it, though either can still leave. The sealed form stays sealed."
    } else if may_add {
      "Any ideas that they've added and marks that they've made will be erased."
    } else {
      "Any marks that they've made will be erased."
    }

    if await dialog.confirm(
      "Withdraw the invitation to {@names}?",
      detail,
      accept: "Withdraw it",
      is_destructive: true,
    ) {
      await Server.pairs.withdraw(@decision.seen)
    }
  }

  if pair.status is :finished { return }
  <Menu class="ghost icon" aria-label="Actions for {@names}">
    view label() { <Icon name={icons.ellipsis}/> }
    if pair.status is :withdrawn {
      <MenuItem on.click={Server.pairs.restore(pair.id)}>"Restore"</MenuItem>
    } else {
      <MenuItem on.click={remind()}>"Send a reminder"</MenuItem>
      <MenuItem on.click={withdraw()}>"Withdraw"</MenuItem>
    }
  </Menu>
}
