// What someone sees before the forms open: first the fields for their own ideas, and then the wait.
import editing { Draft }
import icons { Icon }
import ../../share/ideas { Idea, Ideas }
import ../../src/forms { OwnForm }
import ../../src/hand_ins
import ./banner { Banner }
import ./idea_parts { ReadOnlyIdeas, new_idea_id }
import ./layout { Field }

pub view HandingIn(id: Text, own: OwnForm, edit is_changing: Bool) {
  live questionnaire = own.questionnaire

  <div class="stack handing-in">
    if not @questionnaire.introduction.is_blank() {
      <p class="muted">{@questionnaire.introduction}</p>
    }
    <p>
      "First, you may each add up to {@questionnaire.additions.with_noun("idea", "ideas")} of your own. Then you'll both mark the same form, with {@questionnaire.allowance()} each."
    </p>
    if own.handed_in is some(ideas) and not @is_changing {
      <HandedIn ideas={ideas} partner={own.partner.name} on.change={@is_changing = true}/>
    } else {
      <Editor id={id} own={own} on.close={@is_changing = false}/>
    }
  </div>
}

view HandedIn(ideas: Ideas, partner: Str, on.change) {
  <Banner heading="Handed in. Now it's up to {partner}." is_apart={true}>
    "You'll get an email when your form opens. Until then, you can change your ideas."
  </Banner>
  if ideas.is_empty() { <p class="muted">"You had none to add."</p> }
  <ReadOnlyIdeas ideas={ideas}/>
  <button on.click={on.change()}><Icon name={icons.pencil}/>"Change my ideas"</button>
}

// What's typed stays off the device, or a later visit could quote it beside the open form.
view Editor(id: Text, own: OwnForm, on.close) {
  live saved: Ideas = own.handed_in else []
  var draft = Draft.of(@saved)

  <form
    edits={edit @draft}
    key={id}
    data-never-store=""
    on.submit={
      await Server.hand_ins.hand_in(id, form)
      await on.close()
    }
  >
    <p class="alert warning">
      "Your partner will read these ideas, unsigned, among the list's. They may guess that one is yours from its wording, or from having seen the list."
    </p>
    for i, _ in @draft {
      <IdeaCard idea={edit @draft[i]} number={i + 1} on.remove={_ = @draft.remove(i)}/>
    }
    if @draft.size < own.questionnaire.additions {
      <button
        type="button"
        class.primary={@draft.is_empty()}
        on.click={@draft.add().id.set(new_idea_id())}
      >
        <Icon name={icons.plus}/>
        if @draft.is_empty() { "Add an idea" } else { "Add another" }
      </button>
    }
    <button class.primary={not @draft.is_empty()}>
      if @draft.is_empty() { "I have none to add" } else { "Hand in my ideas" }
    </button>
    if own.handed_in is not none {
      <button type="button" class="ghost" on.click={on.close()}>"Cancel"</button>
    }
    <small class="muted">
      "The forms open as soon as you've both handed in, and then no idea can be added or changed."
    </small>
  </form>
}

view IdeaCard(edit idea: Draft<Idea>, number: Int, on.remove) {
  <div class="card stack">
    // A hand-in may be final, so a phone's Go key mustn't send it after the first title.
    <Field
      label="Idea {number}"
      value={edit @idea.title}
      autocomplete="off"
      required
      autofocus
      on.keydown.enter={event.prevent_default()}
    />
    // This is one line, like a list's. A line break would show that an idea had been added.
    <Field
      label="Detail (optional)"
      aria-label="Detail of idea {number}"
      value={edit @idea.detail}
      autocomplete="off"
      on.keydown.enter={event.prevent_default()}
    />
    <button type="button" class="ghost" aria-label="Remove idea {number}" on.click={on.remove()}>
      <Icon name={icons.x}/>"Remove"
    </button>
  </div>
}
