// The tables of forms, plans, hand-ins and merged ideas. Code that holds a private row can't read
// it, but can still compare it with a guess. So these functions are the only ways to a row, and
// main.stet says who may call them. They're inline, which makes proofs about those rows quicker.
import server/private_rows { Private }
import server/store
import ./state { Form, HandIn, Plan, MergedIdeas }

// By pair and person, who is the owner. There's no row until they've marked something.
pub type Forms { forms: store.Table<(Text, Text), Private<Form>> = store.Table() }

pub Forms is store.Tables

pub fn Forms.new() -> Forms { Forms {} }
pub inline fn Forms.rows(self) -> read store.Table<(Text, Text), Private<Form>> { @forms }

pub inline fn Forms.put(edit self, key: (Text, Text), take row: Private<Form>) {
  @forms.put(key, row)
}

pub inline fn Forms.remove(edit self, key: (Text, Text)) { @forms.remove(key) }

// By pair, which is the owner.
pub type Plans { plans: store.Table<Text, Private<Plan>> = store.Table() }

pub Plans is store.Tables

pub fn Plans.new() -> Plans { Plans {} }
pub inline fn Plans.rows(self) -> read store.Table<Text, Private<Plan>> { @plans }

pub inline fn Plans.put(edit self, pair_id: Text, take row: Private<Plan>) {
  @plans.put(pair_id, row)
}

// By pair and person, who is the owner. There's a row only while they wait for their partner.
pub type HandIns { hand_ins: store.Table<(Text, Text), Private<HandIn>> = store.Table() }

pub HandIns is store.Tables

pub fn HandIns.new() -> HandIns { HandIns {} }
pub inline fn HandIns.rows(self) -> read store.Table<(Text, Text), Private<HandIn>> { @hand_ins }

pub inline fn HandIns.put(edit self, key: (Text, Text), take row: Private<HandIn>) {
  @hand_ins.put(key, row)
}

pub inline fn HandIns.remove(edit self, key: (Text, Text)) { @hand_ins.remove(key) }

// By pair, which is the owner. There's no row until both have handed in.
pub type MergedIdeasTable { merged_ideas: store.Table<Text, Private<MergedIdeas>> = store.Table() }

// Saved data has the table under its first name.
pub MergedIdeasTable is store.Tables { merged_ideas as "sheets" }

pub fn MergedIdeasTable.new() -> MergedIdeasTable { MergedIdeasTable {} }

pub inline fn MergedIdeasTable.rows(self) -> read store.Table<Text, Private<MergedIdeas>> {
  @merged_ideas
}

pub inline fn MergedIdeasTable.put(edit self, pair_id: Text, take row: Private<MergedIdeas>) {
  @merged_ideas.put(pair_id, row)
}

pub inline fn MergedIdeasTable.remove(edit self, pair_id: Text) { @merged_ideas.remove(pair_id) }
