// The ideas in a list's form, which can be typed, pasted, removed and put in order.
import editing { Draft }
import icons { Icon }
import extra/sortable { Sortable }
import ../../share/ideas { Idea, Ideas }
import ./idea_parts { new_idea_id }

pub view IdeaFields(edit ideas: Draft<Ideas>) {
  var typed = ""
  live ids = @ideas.map(idea => idea.id.value() else 0)

  fn add_typed() {
    for line in @typed.lines() {
      if line.is_blank() { continue }
      edit idea = @ideas.add()
      idea.id.set(new_idea_id())
      editing.enter(edit idea.title, line.trim())
    }

    @typed = ""
  }

  fn title_of(id: Int) -> Text {
    @ideas.first_where(idea => idea.id.value() == id)?.title.text() else ""
  }

  // Leaving the field adds its lines too, so that Save never drops what was typed here. It
  // comes before the rows, or adding them would move its button away in the middle of a click.
  <label>
    "New ideas"
    <textarea
      rows="3"
      placeholder="Type or paste them, one on each line"
      value={edit @typed}
      on.change={add_typed()}
    ></textarea>
  </label>
  <div>
    <button type="button" on.click={add_typed()}><Icon name={icons.plus}/>"Add to the list"</button>
  </div>
  <Sortable
    items={@ids}
    id={id => id}
    name={id => title_of(id)}
    label="Ideas"
    by_handle_only={true}
    on.move={
      moved = @ideas.remove(value.from.index)
      @ideas.insert(value.to.index, moved)
    }
  >
    view row(id) {
      if @ids.find(id) is some(i) {
        <IdeaRow idea={edit @ideas[i]} number={i + 1} on.remove={_ = @ideas.remove(i)}/>
      }
    }
  </Sortable>
}

view IdeaRow(edit idea: Draft<Idea>, number: Int, on.remove) {
  <div class="fields">
    <div><input aria-label="Idea {number}" value={edit @idea.title} required/></div>
    <div>
      <input
        aria-label="Detail of idea {number}"
        placeholder="Detail (optional)"
        value={edit @idea.detail}
      />
    </div>
  </div>
  <button type="button" class="ghost icon" aria-label="Remove idea {number}" on.click={on.remove()}>
    <Icon name={icons.x}/>
  </button>
}
