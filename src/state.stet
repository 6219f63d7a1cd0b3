// What the server saves. rules.stet says how it may change. Rows are held in memory, and each
// change is synced to a log on disk before the reply is sent.
import server/members
import server/saved_state
import server/store
import ../share/ideas { Questionnaire }
import ./roles { Role }
import ./rules

// A form shows the message that follows each `where`.
pub type UserName = Text
  where not it.is_blank() and it.char_count() <= 100, "Enter a name of up to 100 characters."

pub data IdeaList { facilitator_id: Text, questionnaire: Questionnaire }

pub data ListIndexes { facilitator: store.Index<Text> }

pub ListIndexes is store.Indexes<Text, IdeaList> {
  fn add_keys(edit self, _id: Text, list: IdeaList) { @facilitator.add(list.facilitator_id) }
}

pub type State {
  pub names: store.Table<Text, UserName> = store.Table(),  // by account id
  pub lists: store.Table<Text, IdeaList, store.InMemory, ListIndexes> = store.Table(),
}

pub State is store.Tables

pub const database = saved_state.Database<State>.new()

// Users sign in with an email address that they've shown is theirs. Their session is in a cookie.
pub const store_options: saved_state.Options = saved_state.Options {
  members: members.Options {
    token_transport: :cookie,
    names: :confirmed_emails,
    // So that an admin who leaves can be removed by another. Any admin can then demote or disable
    // the rest, so say that in your README.
    top_role: Role.admin.rank(),
  },
}

pub State is saved_state.Stored {
  keeps_members = true
  keeps_jobs = true
  staff_role = Role.admin.rank()  // The lowest rank for an export that takes `Staff`.

  // This runs after every change, whichever mutation, job or sign-up made it. If a rule is broken,
  // nothing is saved. One with a `proved require` is also proved for every mutation.
  fn rules(before: State, after: State, edit tx: saved_state.Tx) {
    // A new table won't compile until it's listed here, so that nobody forgets its rules.
    State { names: _, lists: _ } = after

    tx.guard_rule(
      "only a facilitator can set someone else's name",
      rules.names_are_own(before, after, tx),
    )
    tx.guard_rule(
      "only a facilitator has lists",
      rules.lists_are_by_facilitators(before, after, tx),
    )

    own_lists = rules.lists_are_own(before, after, tx)
    kept_own_lists = tx.keeps_rule("only its own facilitator changes a list", own_lists)
    proved require kept_own_lists
  }
}
