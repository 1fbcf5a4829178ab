// These tests break each rule in `State.rules` on purpose. The mutations never do, so nothing else
// would notice if a rule were weakened or removed.

// Edith is a resident.
fn sample_state() -> State {
  var sample = State {}
  sample.residents.insert("edith", Resident { room: "12" })
  sample
}

table role_of(user_id: Str) -> Role {
  "manager" => :admin
  "nurse"   => :staff
  else      => :member
}

// Returns the name of the rule that stops `user_id` from making this edit, if any does.
fn broken_rule(before: State, user_id: Str, make_edit: fn(edit State)) -> Text? {
  var after = copy before
  var tx = saved_state.fake_tx(user_id, Moment.epoch(), role_of(user_id).rank())
  make_edit(edit after)
  saved_state.run_rules(before, after, edit tx)
  tx.broken_rule.map(broken => "{broken.text()}")
}

fn is_allowed(user_id: Str, make_edit: fn(edit State)) -> Bool {
  broken_rule(sample_state(), user_id, make_edit) is none
}

test "only staff can set someone else's name" {
  expect is_allowed(each("ann", "nurse"), db => db.names.put("ann", "Ann"))
  expect not is_allowed("bo", db => db.names.put("ann", "Ann"))
}

test "only staff add residents, and nobody removes one" {
  expect is_allowed("nurse", db => db.residents.put("ann", Resident { room: "1" }))
  expect not is_allowed("ann", db => db.residents.put("ann", Resident { room: "1" }))
  expect not is_allowed("manager", db => db.residents.remove("edith"))
}

test "only staff change contacts" {
  contact = Contact { relationship: "Son", phone: "" }
  expect is_allowed("nurse", db => db.contacts.put(("edith", "mal"), contact))
  expect not is_allowed(each("edith", "mal"), db => db.contacts.put(("edith", "mal"), contact))
}

test "only staff record who can decide, and in their own name" {
  key = ("edith", "outings")
  expect is_allowed("nurse", db => db.capacities.put(key, unable("nurse")))
  expect not is_allowed("manager", db => db.capacities.put(key, unable("nurse")))
  expect not is_allowed("tom", db => db.capacities.put(key, unable("tom")))
}

fn unable(user_id: Str) -> Capacity { Capacity { is_able: false, recorded: stamp(user_id) } }

test "a history is never changed" {
  var before = sample_state()
  before.history.insert(("edith", "1"), event("as it was"))
  expect broken_rule(before, "nurse", db => db.history.put(("edith", "2"), event("new"))) is none
  expect broken_rule(before, "manager", db => db.history.put(("edith", "1"), event("new")))
    is not none
  expect broken_rule(before, "manager", db => db.history.remove(("edith", "1"))) is not none
}

fn stamp(user_id: Str) -> Stamp {
  Stamp { by: Person { id: user_id, name: "" }, at: Moment.epoch() }
}

fn event(note: Str) -> Private<Event> {
  Private("edith", Event { what: :moved_in, note, recorded: stamp("nurse") })
}
