// The form for inviting a pair.
import email { Email }
import widgets/dialog
import widgets/toasts
import ../../src/account { UserName }
import ../../src/invitations { Invitee }
import ./layout { Field }

pub view InviteDialog(list_id: Text, on.close) {
  fn invite(first_name: UserName, first_email: Email, second_name: UserName, second_email: Email) {
    first = Invitee { name: first_name, email: first_email }
    second = Invitee { name: second_name, email: second_email }
    _ = await Server.invitations.invite(list_id, first, second)
    toasts.show("{first_name} and {second_name} are invited.", kind: :success)
    await on.close()
  }

  <dialog.Dialog aria-label="Invite two people" on.close={on.close()}>
    <form on.submit={await invite(form)}>
      <h2>"Invite two people"</h2>
      <p class="muted">
        "Each gets an email, and needs no account yet. While a pair is invited, the list can't be edited."
      </p>
      <div class="columns">
        <Field label="One person's name" name="first_name" required autocomplete="off"/>
        <Field
          label="One person's email"
          name="first_email"
          type="email"
          required
          autocomplete="off"
        />
      </div>
      <div class="columns">
        <Field label="The other's name" name="second_name" required autocomplete="off"/>
        <Field
          label="The other's email"
          name="second_email"
          type="email"
          required
          autocomplete="off"
        />
      </div>
      <footer>
        <button type="button" on.click={on.close()}>"Cancel"</button>
        <button class="primary">"Send the invitations"</button>
      </footer>
    </form>
  </dialog.Dialog>
}
