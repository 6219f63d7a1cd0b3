// The tables of forms and plans. Code that holds a private row can't read it, but can still compare
// it with a guess. So these functions are the only ways to a row, and main.stet says who may call
// them. They're inline, which makes the proofs about those rows quicker.
import server/private_rows { Private }
import server/store
import ./state { Form, Plan }

// By pair and person, who is the owner. There's no row until they've marked something.
pub type Forms { forms: store.Table<(Text, Text), Private<Form>> = store.Table() }

pub Forms is store.Tables

pub fn Forms.new() -> Forms { Forms {} }
pub inline fn Forms.rows(self) -> read store.Table<(Text, Text), Private<Form>> { @forms }

pub inline fn Forms.put(edit self, key: (Text, Text), take row: Private<Form>) {
  @forms.put(key, row)
}

pub inline fn Forms.remove(edit self, key: (Text, Text)) { @forms.remove(key) }

// By pair, which is the owner.
pub type Plans { plans: store.Table<Text, Private<Plan>> = store.Table() }

pub Plans is store.Tables

pub fn Plans.new() -> Plans { Plans {} }
pub inline fn Plans.rows(self) -> read store.Table<Text, Private<Plan>> { @plans }

pub inline fn Plans.put(edit self, pair_id: Text, take row: Private<Plan>) {
  @plans.put(pair_id, row)
}
