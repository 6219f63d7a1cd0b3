// Writing a new list, and editing one.
import drafts
import editing { Draft }
import router
import ../../share/ideas { Questionnaire }
import ../../src/lists
import ./idea_fields { IdeaFields }
import ./layout { Field, Shell }

view NewList() at "/new-list" in Shell {
  var draft = Draft<Questionnaire>.blank()

  <title>"New list"</title>
  <form
    edits={edit @draft}
    key={1}
    on.submit={
      id = await Server.lists.create(form)
      router.push("/lists/{id}")
    }
  >
    <drafts.Autosave name="list"/>
    <ListFields heading="New list" draft={edit @draft} on.cancel={router.push("/")}/>
  </form>
}

view EditList(id: Text) at "/lists/{id}/edit" in Shell {
  live questionnaire = await Server.lists.one(id)
  var draft = Draft.of(@questionnaire)

  <title>"Edit list"</title>
  <form
    edits={edit @draft}
    key={id}
    on.submit={
      await Server.lists.update(id, form)
      router.push("/lists/{id}")
    }
  >
    <drafts.Autosave name="list"/>
    <ListFields heading="Edit list" draft={edit @draft} on.cancel={router.push("/lists/{id}")}/>
  </form>
}

view ListFields(heading: Str, edit draft: Draft<Questionnaire>, on.cancel) {
  <div class="row">
    <h1>{heading}</h1>
    <button
      type="button"
      class="ghost end"
      on.click={
        form.reset()
        on.cancel()
      }
    >
      "Cancel"
    </button>
    <button class="primary">"Save the list"</button>
  </div>
  <div class="columns">
    <div class="stack">
      <h2>"About it"</h2>
      <Field label="Title" value={edit @draft.title} placeholder="Moving in together" required/>
      <div>
        <label>
          "A word to each pair (optional)"
          <textarea rows="3" value={edit @draft.introduction}></textarea>
        </label>
      </div>
      <Field label="Yeses" type="number" value={edit @draft.yeses} required/>
      <Field label="Willings" type="number" value={edit @draft.willings} required/>
      <small class="muted">
        "That's what each person has to spend. About a quarter of the ideas for each works well, and a pair can't be invited if either is over a third. The fewer there are, the less anyone can learn by fishing."
      </small>
      <Field
        label="Ideas each person may add"
        type="number"
        value={edit @draft.additions}
        required
      />
      <small class="muted">
        "From 0 to 5. Theirs go unsigned among yours, in alphabetical order, and you never see them. They bring no extra yeses or willings."
      </small>
    </div>
    <div class="stack wide">
      <h2>"Ideas ({@draft.ideas.size})"</h2>
      <IdeaFields ideas={edit @draft.ideas}/>
    </div>
  </div>
}
