// The tables of forms, plans, hand-ins and sheets. Code that holds a private row can't read it, but
// can still compare it with a guess. So these functions are the only ways to a row, and main.stet
// says who may call them. They're inline, which makes the proofs about those rows quicker.
import server/private_rows { Private }
import server/store
import ./state { Form, HandIn, Plan, Sheet }

// By pair and person, who is the owner. There's no row until they've marked something.
pub type Forms { forms: store.Table<(Text, Text), Private<Form>> = store.Table() }

pub Forms is store.Tables

pub fn Forms.new() -> Forms { Forms {} }
pub inline fn Forms.rows(self) -> read store.Table<(Text, Text), Private<Form>> { @forms }

pub inline fn Forms.put(edit self, key: (Text, Text), take row: Private<Form>) {
  @forms.put(key, row)
}

pub inline fn Forms.remove(edit self, key: (Text, Text)) { @forms.remove(key) }

// By pair, which is the owner.
pub type Plans { plans: store.Table<Text, Private<Plan>> = store.Table() }

pub Plans is store.Tables

pub fn Plans.new() -> Plans { Plans {} }
pub inline fn Plans.rows(self) -> read store.Table<Text, Private<Plan>> { @plans }

pub inline fn Plans.put(edit self, pair_id: Text, take row: Private<Plan>) {
  @plans.put(pair_id, row)
}

// By pair and person, who is the owner. There's a row only while they wait for their partner.
pub type HandIns { hand_ins: store.Table<(Text, Text), Private<HandIn>> = store.Table() }

pub HandIns is store.Tables

pub fn HandIns.new() -> HandIns { HandIns {} }
pub inline fn HandIns.rows(self) -> read store.Table<(Text, Text), Private<HandIn>> { @hand_ins }

pub inline fn HandIns.put(edit self, key: (Text, Text), take row: Private<HandIn>) {
  @hand_ins.put(key, row)
}

pub inline fn HandIns.remove(edit self, key: (Text, Text)) { @hand_ins.remove(key) }

// By pair, which is the owner. There's no row until both have handed in.
pub type Sheets { sheets: store.Table<Text, Private<Sheet>> = store.Table() }

pub Sheets is store.Tables

pub fn Sheets.new() -> Sheets { Sheets {} }
pub inline fn Sheets.rows(self) -> read store.Table<Text, Private<Sheet>> { @sheets }

pub inline fn Sheets.put(edit self, pair_id: Text, take row: Private<Sheet>) {
  @sheets.put(pair_id, row)
}

pub inline fn Sheets.remove(edit self, pair_id: Text) { @sheets.remove(pair_id) }
