// What the server saves. rules.stet says how it may change. Rows are held in memory, and each
// change is synced to a log on disk before the reply is sent.
import server/members
import server/saved_state
import server/store
import ../share/ideas { Detail, Ideas, Questionnaire }
import ../share/marks { Mark }
import ./brief
import ./roles { Role }
import ./rules
import ./secret_tables { Forms, HandIns, Plans, MergedIdeasTable }

// A form shows the message that follows each `where`.
pub type UserName = Text
  where not it.is_blank() and it.char_count() <= 100, "Enter a name of up to 100 characters."

// A questionnaire can take 250 KB, and a query may get one for each of many rows. So they share it.
pub data IdeaList { facilitator_id: Text, questionnaire: Frozen<Questionnaire> }

pub data ListIndexes { facilitator: store.Index<Text> }

pub ListIndexes is store.Indexes<Text, IdeaList> {
  fn add_keys(edit self, _id: Text, list: IdeaList) { @facilitator.add(list.facilitator_id) }
}

// One person's place in a pair. The name and the address are those that the facilitator gave.
pub data Seat { person_id: Text, name: UserName, email: Text, is_sealed: Bool = false }

// A pair that's withdrawn or left is only kept if one has sealed, and is otherwise erased.
pub type Standing =
  | live                       // This includes a pair that has finished.
  | withdrawn                  // Its facilitator may restore it.
  | left(kept_list: IdeaList)  // This is for good. It has its own copy, so the list can change.

pub data Pair {
  list_id: Text,
  first: Seat,
  second: Seat,
  invited_at: Moment,
  reminded_at: Moment? = none,
  standing: Standing = :live,
}
  where first.person_id != second.person_id
    and (standing is :live or not (first.is_sealed and second.is_sealed))

pub Pair is store.Row {
  version = 2

  fn upgrade(take old: PairV1) -> Pair {
    Pair {
      list_id: old.list_id,
      first: old.first,
      second: old.second,
      invited_at: old.invited_at,
      reminded_at: old.reminded_at,
      standing: match (old.kept_list, old.is_withdrawn) {
        (some(kept_list), _) => :left(kept_list)
        (none, true) => :withdrawn
        (none, false) => :live
      },
    }
  }
}

// This is how earlier builds saved a pair. It's only for reading their data.
data PairV1 {
  list_id: Text,
  first: Seat,
  second: Seat,
  invited_at: Moment,
  reminded_at: Moment? = none,
  is_withdrawn: Bool = false,
  kept_list: IdeaList? = none,
}
  where first.person_id != second.person_id
    and not (is_withdrawn and first.is_sealed and second.is_sealed)
    and (kept_list is none or is_withdrawn)

pub PairV1 is store.Row

pub fn Pair.has(self, person_id: Str) -> Bool {
  @first.person_id == person_id or @second.person_id == person_id
}

pub fn Pair.seat_of(self, person_id: Str) -> Seat {
  if @first.person_id == person_id { @first } else { @second }
}

pub fn Pair.partner_of(self, person_id: Str) -> Seat {
  if @first.person_id == person_id { @second } else { @first }
}

pub fn Pair.is_sealed_by(self, person_id: Str) -> Bool {
  (@first.person_id == person_id and @first.is_sealed)
    or (@second.person_id == person_id and @second.is_sealed)
}

pub fn Pair.has_seal(self) -> Bool { @first.is_sealed or @second.is_sealed }
pub fn Pair.is_finished(self) -> Bool { @first.is_sealed and @second.is_sealed }

// This is the same whichever of the two was named first.
pub fn Pair.list_and_people(self) -> (Text, Text, Text) {
  (one, other) = (@first.person_id, @second.person_id)
  if one < other { (@list_id, one, other) } else { (@list_id, other, one) }
}

pub data PairIndexes {
  list_unless_left: store.Index<Text>,
  person_unless_left: store.Index<Text>,
  person_even_if_left: store.Index<Text>,
  sealed_with: store.Index<(Text, Text)>,  // This is by someone who has sealed, and their partner.
  list_and_people: store.Index<(Text, Text, Text)>,
}

pub PairIndexes is store.Indexes<Text, Pair> {
  fn add_keys(edit self, _id: Text, pair: Pair) {
    @person_even_if_left.add(pair.first.person_id)
    @person_even_if_left.add(pair.second.person_id)
    if pair.standing is not :left(_) {
      @list_unless_left.add(pair.list_id)
      @person_unless_left.add(pair.first.person_id)
      @person_unless_left.add(pair.second.person_id)
    }

    if pair.first.is_sealed {
      @sealed_with.add((pair.first.person_id, pair.second.person_id))
    }

    if pair.second.is_sealed {
      @sealed_with.add((pair.second.person_id, pair.first.person_id))
    }

    // A second round on the same list would be a way to probe the other's answers.
    @list_and_people.add_unique(pair.list_and_people())
  }
}

// What the first of a pair has handed in, which may be no ideas at all.
pub data HandIn { ideas: Ideas }

// What a pair marks once both have handed in: their list, with their ideas among its own. It takes
// the place of the hand-in, so no row says who wrote what.
pub data MergedIdeas { questionnaire: Frozen<Questionnaire> }

pub data Form { marks: List<Mark?> }

// What a pair means to do about the ideas that they share, by each one's position.
pub data Plan { next_steps: Map<Int, Detail> = Map() }

// A role that was given to someone who has no password yet. This is the last admin to set it.
pub data PendingRole { admin_id: Text }

pub data PendingRoleIndexes { admin: store.Index<Text> }

pub PendingRoleIndexes is store.Indexes<Text, PendingRole> {
  fn add_keys(edit self, _id: Text, pending: PendingRole) { @admin.add(pending.admin_id) }
}

pub type State {
  pub names: store.Table<Text, UserName> = store.Table(),  // by account id
  pub lists: store.Table<Text, IdeaList, store.InMemory, ListIndexes> = store.Table(),
  pub pairs: store.Table<Text, Pair, store.InMemory, PairIndexes> = store.Table(),
  pub forms: Forms = Forms(),
  pub plans: Plans = Plans(),
  pub hand_ins: HandIns = HandIns(),
  pub merged_ideas: MergedIdeasTable = MergedIdeasTable(),

  // When each account that has no password yet was last given a fresh link, by its id.
  pub link_times: store.Table<Text, Moment> = store.Table(),

  // By the invitee's id. There's no row for a role that was set before this table was added.
  pub pending_roles: store.Table<Text, PendingRole, store.InMemory, PendingRoleIndexes> =
    store.Table(),
}

pub State is store.Tables {
  forms as store.flat
  plans as store.flat
  hand_ins as store.flat
  merged_ideas as store.flat
}

pub const database = saved_state.Database<State>.new()

// Users sign in with an email address that they've shown is theirs. Their session is in a cookie.
pub const store_options: saved_state.Options = saved_state.Options {
  members: members.Options {
    token_transport: :cookie,
    names: :confirmed_emails,
    // So that one admin can demote or disable another.
    top_role: Role.admin.rank(),
  },
}

pub State is saved_state.Stored {
  keeps_members = true
  keeps_jobs = true
  staff_role = Role.admin.rank()  // The lowest rank for an export that takes `Staff`.

  // This runs after every change, whichever mutation, job or sign-up made it. If a rule is broken,
  // nothing is saved. One with a `proved require` is also proved for every mutation.
  fn rules(before: State, after: State, edit tx: saved_state.Tx) {
    // A new table won't compile until it's listed here, so that nobody forgets its rules.
    State {
      names: _,
      lists: _,
      pairs: _,
      forms: _,
      plans: _,
      hand_ins: _,
      merged_ideas: _,
      link_times: _,
      pending_roles: _,
    } = after

    own_names = rules.names_are_own(before, after, tx)
    kept_own_names = tx.keeps_rule("only a facilitator can set someone else's name", own_names)
    proved require kept_own_names

    list_roles = rules.lists_are_by_facilitators(before, after, tx)
    kept_list_roles = tx.keeps_rule("only a facilitator has lists", list_roles)
    proved require kept_list_roles

    own_lists = rules.lists_are_own(before, after, tx)
    kept_own_lists = tx.keeps_rule("only its own facilitator changes a list", own_lists)
    proved require kept_own_lists

    fixed_lists = rules.lists_in_use_are_fixed(before, after)
    kept_fixed_lists =
      tx.keeps_rule("a list doesn't change while a pair is invited to it", fixed_lists)
    proved require kept_fixed_lists

    fair_pairs = rules.pairs_are_fairly_invited(before, after, tx)
    kept_fair_pairs = tx.keeps_rule(
      "a facilitator invites two others to their own list, if it can take a pair",
      fair_pairs,
    )
    proved require kept_fair_pairs

    same_people = rules.pairs_keep_their_people(before, after)
    kept_same_people =
      tx.keeps_rule("a pair keeps its list, its people, and their names and addresses", same_people)
    proved require kept_same_people

    fixed_ideas = rules.merged_ideas_are_fixed(before, after)
    kept_fixed_ideas = tx.keeps_rule("an open form's ideas never change", fixed_ideas)
    proved require kept_fixed_ideas

    fair_opening = rules.forms_open_at_the_second_hand_in(before, after, tx)
    kept_fair_opening =
      tx.keeps_rule("the second hand-in opens the forms, with the list's limits", fair_opening)
    proved require kept_fair_opening

    own_hand_ins = rules.hand_ins_are_own(before, after, tx)
    kept_own_hand_ins = tx.keeps_rule(
      "only you hand in your ideas, within the limit and before the forms open",
      own_hand_ins,
    )
    proved require kept_own_hand_ins

    own_forms = rules.forms_are_own(before, after, tx)
    kept_own_forms = tx.keeps_rule("only you can mark your form", own_forms)
    proved require kept_own_forms

    limits = rules.forms_are_within_limits(before, after)
    kept_limits =
      tx.keeps_rule("nobody spends more yeses or willings than their open form gives", limits)
    proved require kept_limits

    own_seals = rules.seals_are_own(before, after, tx)
    kept_own_seals =
      tx.keeps_rule("only you can seal your form, once every idea has a mark", own_seals)
    proved require kept_own_seals

    final_seals = rules.seals_are_final(before, after)
    kept_final_seals =
      tx.keeps_rule("a sealed form is never reopened, changed or erased", final_seals)
    proved require kept_final_seals

    left_pairs = rules.left_pairs_are_kept(before, after)
    kept_left_pairs = tx.keeps_rule(
      "a pair that's been left keeps just its sealed form and its list, for good",
      left_pairs,
    )
    proved require kept_left_pairs

    withdrawals = rules.pairs_are_fairly_ended(before, after, tx)
    kept_withdrawals = tx.keeps_rule(
      "only its facilitator withdraws or restores a pair, and only its two people leave it",
      withdrawals,
    )
    proved require kept_withdrawals

    reminders = rules.reminders_are_rare(before, after, tx)
    kept_reminders =
      tx.keeps_rule("only its facilitator reminds a pair, at most once a day", reminders)
    proved require kept_reminders

    own_plans = rules.plans_are_own(before, after, tx)
    kept_own_plans = tx.keeps_rule("only a pair writes its plan, once both have sealed", own_plans)
    proved require kept_own_plans

    shared_steps = rules.next_steps_are_on_shared_ideas(before, after)
    kept_shared_steps =
      tx.keeps_rule("a next step is on an idea that the pair shares", shared_steps)
    proved require kept_shared_steps

    erased = rules.forms_go_with_their_pair(before, after)
    kept_erased = tx.keeps_rule("a pair's marks and added ideas are erased with it", erased)
    proved require kept_erased

    tx.guard_rule(
      "a seat's address is its own account's",
      rules.addresses_are_true(before, after, tx),
    )

    tx.guard_rule(
      "an invitee's role is saved with the admin who set it",
      rules.pending_roles_are_saved(after, tx),
    )

    // While the server runs, the unique index on `list_and_people` guards this one.
    if not tx.skips_proof {
      proved require if brief.nobody_answers_twice(before) { brief.nobody_answers_twice(after) }
    }
  }
}
