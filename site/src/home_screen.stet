// The first screen has the lists that someone has been invited to, and a facilitator's own.
import avatar { Avatar }
import icons { Icon }
import ../../src/account
import ../../src/forms { FormSummary }
import ../../src/lists { ListSummary }
import ./layout { Shell }

view Home() at "/" in Shell {
  live me = await Server.account.me()
  live my_forms = await Server.forms.mine()
  live my_lists = await Server.lists.mine()

  <h1>"Hello, {@me.name}"</h1>
  if not (@me.is_facilitator and @my_forms.is_empty()) { <Invitations summaries={@my_forms}/> }
  if @me.is_facilitator { <OwnLists summaries={@my_lists}/> }
}

view Invitations(summaries: List<FormSummary>) {
  <section>
    <h2>"Your invitations"</h2>
    if summaries.is_empty() {
      <p class="empty">
        "Nothing yet. When a facilitator invites you and someone else to a list, it will be here."
      </p>
    }
    <div class="tiles">
      for summary in summaries { <FormTile summary={summary}/> }
    </div>
  </section>
}

view FormTile(summary: FormSummary) {
  live partner = summary.partner

  <a class="card tile" href="/pairs/{summary.id}">
    <Avatar name={@partner.name}/>
    <h3>{summary.title}</h3>
    <p class="muted">
      "With {@partner.name}"
      if @partner.is_sealed and summary.stage is :to_answer { ", who has sealed" }
    </p>
    match summary.stage {
      :to_hand_in => <span class="badge primary">"Your turn to add ideas"</span>
      :handed_in => <span class="badge">"Handed in, and waiting"</span>
      :to_answer => <span class="badge primary">
        "Your turn: {summary.marked_count} of {summary.idea_count} marked"
      </span>
      :waiting => <span class="badge">"Sealed, and waiting"</span>
      :revealed => <span class="badge success">"See what you share"</span>
      :withdrawn => <span class="badge">"Withdrawn"</span>
    }
  </a>
}

view OwnLists(summaries: List<ListSummary>) {
  <section>
    <header>
      <h2>"Your lists"</h2>
      <a class="button primary" href="/new-list"><Icon name={icons.plus}/>"New list"</a>
    </header>
    if summaries.is_empty() {
      <div class="empty">
        <p>"Write a list of possibilities, and then invite pairs to answer it."</p>
        <button on.click={await Server.lists.add_samples()}>"Start with two sample lists"</button>
      </div>
    }
    <div class="tiles">
      for list in summaries { <ListTile list={list}/> }
    </div>
  </section>
}

view ListTile(list: ListSummary) {
  <a class="card tile" href="/lists/{list.id}">
    <h3>{list.title}</h3>
    <p class="muted">{list.idea_count.with_noun("idea", "ideas")}</p>
    if list.pair_count == 0 {
      <span class="badge">"No pairs yet"</span>
    } else {
      <span class="badge" class.success={list.finished_count == list.pair_count}>
        "{list.finished_count} of {list.pair_count.with_noun("pair", "pairs")} finished"
      </span>
    }
  </a>
}
