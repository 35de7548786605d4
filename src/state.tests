import codec
import ./batch { batch_of }
import ./events

fn event(account: events.Name, second: Int, name: events.EventName) -> Event {
  Event { account, time: Moment.from_seconds(second), name }
}

test "an account's events are kept together, by time and then in the order they were loaded" {
  var state = State {}
  state.add_events(batch_of([event("ann", 9, "a"), event("bo", 1, "b"), event("ann", 5, "c")]))
  state.add_events(batch_of([event("ann", 5, "b"), event("ann", -5, "d"), event("ann", 5, "b")]))
  expect state.events.all().values() == [3, 2, 1, 1, 0, 1]
}

test "a snapshot leaves out what's loaded later, even if it happened earlier" {
  var state = State {}
  state.add_events(batch_of([event("ann", 5, "a"), event("bo", 6, "a")]))
  snapshot = state.snapshot()
  expect snapshot == Snapshot { event_count: 2, account_count: 2, kind_count: 1 }

  state.add_events(batch_of([event("ann", 1, "b"), event("cy", 1, "b")]))
  first = Occurrence { time: Moment.from_seconds(1), kind: 1 }
  second = Occurrence { time: Moment.from_seconds(5), kind: 0 }
  expect state.history(snapshot, 0).events == [second]
  expect state.history(state.snapshot(), 0).events == [first, second]
  expect state.kind_of(snapshot, "b") is none and state.kind_of(state.snapshot(), "b") == 1
}

test "a snapshot's latest time is its newest event's, in whatever order they were loaded" {
  var state = State {}
  empty = state.snapshot()
  state.add_events(batch_of([event("ann", -9, "a"), event("bo", -2, "b"), event("cy", -5, "a")]))
  state.add_events(batch_of([event("bo", -7, "a"), event("di", -3, "c")]))
  snapshot = state.snapshot()
  expect state.latest_time(snapshot) == Moment.from_seconds(-2)

  state.add_events(batch_of([event(each("ann", "bo", "ed"), 4, "a")]))
  expect state.latest_time(empty) is none
  expect state.latest_time(snapshot) == Moment.from_seconds(-2)
  expect state.latest_time(state.snapshot()) == Moment.from_seconds(4)
}

test "a batch's name can only be used again for the same events" {
  var state = State {}
  batch = [event("ann", 1, "a"), event("ann", 1, "b")]
  expect state.load("first", batch_of(batch))
  expect not state.load("first", batch_of(batch))

  different = each(
    copy batch[..1],
    batch.reversed(),
    [batch[0], event("bo", 1, "b")],
    [batch[0], event("ann", 2, "b")],
    [batch[0], event("ann", 1, "c")],
  )
  expect state.load("first", batch_of(different)) fails Rejection { code: :exists, .. }
  expect state.events.size() == 2

  expect state.load("second", batch_of(batch))
  expect state.events.size() == 4
}

// Returns whether the rules allow this edit, starting from a State that has one event.
fn is_allowed(make_edit: fn(edit State)) -> Bool {
  var before = State {}
  _ = before.load("first", batch_of([event("ann", 0, "signup")])) catch _ {
    panic("the name is free")
  }

  var after = copy before, tx = saved_state.fake_tx("", Moment.epoch())
  make_edit(edit after)
  saved_state.run_rules(before, after, edit tx)
  tx.broken_rule is none
}

test "what's been loaded can be added to, but not changed" {
  key: EventKey = (0, Moment.epoch(), 0)
  batch = [event("ann", 0, "signup"), event("bo", 0, "pay")]
  expect is_allowed(state => {
    _ = state.load("second", batch_of(batch)) catch _ {}
  })

  expect not is_allowed(state => state.events.put(key, 1))
  expect not is_allowed(state => { _ = state.events.remove(key) })
  expect not is_allowed(state => state.accounts.put("ann", 1))
  expect not is_allowed(state => state.kinds.put("signup", 1))
}

test "a batch's name can't be dropped, overwritten or left out" {
  expect not is_allowed(state => state.batches.remove("first"))
  expect not is_allowed(state => state.batches.put("first", [0; 32]))
  expect not is_allowed(state => state.add_events(batch_of([event("ann", 0, "signup")])))
}

// If it did, a batch that's sent again after an upgrade would be refused. This is from sha256sum.
test "a batch's saved fingerprint doesn't change between releases" {
  var state = State {}
  signup = Event { account: "ann", time: Moment.from_ms(1_500), name: "signup" }
  expect state.load("first", batch_of([signup, event("bo", -1, "pay")]))
  expect state.batches.get("first").map(it => codec.hex(it))
    == "8c2ff7413e33f5c82521f2694144e6b7088a663e59ef4c68999216ab9922a6eb"
}
