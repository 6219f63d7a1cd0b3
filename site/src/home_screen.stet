// The first screen has a facilitator's lists.
import icons { Icon }
import ../../src/account
import ../../src/lists { ListSummary }
import ./layout { Shell }

view Home() at "/" in Shell {
  live me = await Server.account.me()
  live my_lists = await Server.lists.mine()

  <h1>"Hello, {@me.name}"</h1>
  if @me.is_facilitator { <OwnLists summaries={@my_lists}/> }
}

view OwnLists(summaries: List<ListSummary>) {
  <section>
    <header>
      <h2>"Your lists"</h2>
      <a class="button primary" href="/new-list"><Icon name={icons.plus}/>"New list"</a>
    </header>
    if summaries.is_empty() {
      <div class="empty">
        <p>"Write a list of possibilities, and then invite pairs to answer it."</p>
        <button on.click={await Server.lists.add_samples()}>"Start with two sample lists"</button>
      </div>
    }
    <div class="tiles">
      for list in summaries { <ListTile list={list}/> }
    </div>
  </section>
}

view ListTile(list: ListSummary) {
  <a class="card tile" href="/lists/{list.id}">
    <h3>{list.title}</h3>
    <p class="muted">{list.idea_count.with_noun("idea", "ideas")}</p>
    if list.pair_count == 0 {
      <span class="badge">"No pairs yet"</span>
    } else {
      <span class="badge" class.success={list.finished_count == list.pair_count}>
        "{list.finished_count} of {list.pair_count.with_noun("pair", "pairs")} finished"
      </span>
    }
  </a>
}
