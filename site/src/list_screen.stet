// One of a facilitator's lists.
import calls
import icons { Icon }
import router
import widgets/dialog
import ../../share/ideas { Questionnaire, Title }
import ../../src/lists
import ../../src/pairs
import ./idea_parts { ReadOnlyIdeas }
import ./invite_dialog { InviteDialog }
import ./layout { Shell }
import ./pairs_table { PairsTable }

view ListScreen(id: Text) at "/lists/{id}" in Shell {
  live questionnaire = await Server.lists.one(id)
  live invited = await Server.pairs.on_list(id)
  live decision = calls.deciding_on(@questionnaire)
  live obstacles = @questionnaire.obstacles()
  var is_inviting = false

  action delete() {
    skip if running

    if await dialog.confirm(
      "Delete “{@questionnaire.title}”?",
      accept: "Delete the list",
      is_destructive: true,
    ) {
      await Server.lists.delete(id, @decision.seen)
      router.push("/")
    }
  }

  action make_copy() {
    skip if running

    title = Title.of("{@questionnaire.title} (copy)") else @questionnaire.title
    copy_id = await Server.lists.create(Questionnaire { ..@questionnaire, title })
    router.push("/lists/{copy_id}/edit")
  }

  <title>{@questionnaire.title}</title>
  <header>
    <hgroup>
      <h1>{@questionnaire.title}</h1>
      <p>
        "{@questionnaire.ideas.size.with_noun("idea", "ideas")}, with {@questionnaire.allowance()} each"
        if @questionnaire.additions > 0 {
          ". Each person may add {@questionnaire.additions.with_noun("idea", "ideas")}."
        }
      </p>
    </hgroup>
    if @invited.is_empty() {
      <a class="button ghost" href="/lists/{id}/edit"><Icon name={icons.pencil}/>"Edit"</a>
      <button class="ghost" on.click={delete()}><Icon name={icons.trash_2}/>"Delete"</button>
    }
    <button class="ghost" on.click={make_copy()}><Icon name={icons.files}/>"Make a copy"</button>
    <button class="primary" disabled={not @obstacles.is_empty()} on.click={@is_inviting = true}>
      <Icon name={icons.user_plus}/>"Invite a pair"
    </button>
  </header>
  if not @obstacles.is_empty() {
    <p class="alert warning">
      {@obstacles.join(" ")}
      if not @invited.is_empty() { " Its pairs carry on. To invite more, make a copy." }
    </p>
  }
  if @is_inviting {
    <InviteDialog list_id={id} on.close={@is_inviting = false}/>
  }
  <section>
    <hgroup>
      <h2>"Pairs"</h2>
      <p>"You see who has sealed, and never their answers or what they share."</p>
    </hgroup>
    if @invited.is_empty() {
      <p class="empty">
        "Nobody is invited yet. Check the ideas first, since inviting a pair fixes them."
      </p>
    } else {
      <PairsTable rows={@invited} may_add={@questionnaire.additions > 0}/>
    }
  </section>
  <Ideas questionnaire={@questionnaire}/>
}

view Ideas(questionnaire: Questionnaire) {
  <section>
    <h2>"Ideas"</h2>
    if not questionnaire.introduction.is_blank() {
      <p class="muted">{questionnaire.introduction}</p>
    }
    <ReadOnlyIdeas ideas={questionnaire.ideas}/>
  </section>
}
