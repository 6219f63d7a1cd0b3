// The note on a shared idea, which either of the two can write.
import editing { Draft }
import icons { Icon }
import ../../src/results { SharedIdea }

pub view NextStep(id: Text, shared: SharedIdea) {
  var is_editing = false
  live verb = if shared.next_step.is_blank() { "Add a next step" } else { "Edit" }

  <div class="next-step">
    if @is_editing {
      <Editor id={id} shared={shared} on.close={@is_editing = false}/>
    } else {
      if not shared.next_step.is_blank() { <p><strong>"Next: "</strong>{shared.next_step}</p> }
      <button class="link" aria-label="{@verb}: {shared.idea.title}" on.click={@is_editing = true}>
        <Icon name={icons.pencil}/>{@verb}
      </button>
    }
  </div>
}

view Editor(id: Text, shared: SharedIdea, on.close) {
  var draft = Draft.of(shared.next_step)

  <form
    edits={edit @draft}
    key={shared.position}
    on.submit={
      await Server.results.set_next_step(id, shared.position, form)
      on.close()
    }
  >
    <div>
      <textarea
        aria-label="Next step"
        placeholder="Who does what, and by when?"
        rows="2"
        value={edit @draft}
        autofocus
      ></textarea>
    </div>
    <div class="row">
      <button class="primary small">"Save"</button>
      <button type="button" class="ghost small" on.click={on.close()}>"Cancel"</button>
    </div>
  </form>
}
