// The saved events, which all sessions share. They're only ever added to.
part proofs/state

import server/saved_state
import server/store
import ./batch { Batch }
import ./events { Event, Fingerprint, Name }
import ./funnel { History, Kind, Occurrence }
import ./group { AccountId }
import ./rejection { Rejection }

// The last part is the number of events that were loaded before this one. So an account's events
// are next to each other, in order of time and then in the order that they were loaded.
type EventKey = (AccountId, Moment, Size)

data AccountIndexes { id: store.Index<AccountId> }

AccountIndexes is store.Indexes<Text, AccountId> {
  fn add_keys(edit self, _name: Text, id: AccountId) { @id.add_unique(id) }
}

pub type State {
  accounts: store.Table<Text, AccountId, store.InMemory, AccountIndexes> = store.Table(),
  kinds: store.Table<Text, Kind> = store.Table(),
  events: store.Table<EventKey, Kind> = store.Table(),
  batches: store.Table<Text, Fingerprint> = store.Table(),
}

pub State is store.Tables

pub const database = saved_state.Database<State>.new()

pub fn State.new() -> State { State {} }

pub State is saved_state.Stored {
  // This runs after every change, and nothing is saved if a rule is broken.
  fn rules(before: State, after: State, edit tx: saved_state.Tx) {
    events_are_fixed = after.events.all_old_rows(before.events, _ => false)
    kept_events_are_fixed = tx.keeps_rule("an event is never changed or removed", events_are_fixed)
    proved require kept_events_are_fixed

    numbers_are_fixed = after.accounts.all_old_rows(before.accounts, _ => false)
      and after.kinds.all_old_rows(before.kinds, _ => false)
    kept_numbers_are_fixed = tx.keeps_rule("a name keeps its number", numbers_are_fixed)
    proved require kept_numbers_are_fixed

    batches_are_fixed = after.batches.all_old_rows(before.batches, _ => false)
    kept_batches_are_fixed =
      tx.keeps_rule("a batch is never forgotten or replaced", batches_are_fixed)
    proved require kept_batches_are_fixed

    // Otherwise nothing would stop them from being added again.
    is_named =
      after.events.size() == before.events.size() or after.batches.size() > before.batches.size()
    kept_is_named = tx.keeps_rule("events are only added under a new batch's name", is_named)
    proved require kept_is_named

    // These are proved and never run. Only a test skips the proof.
    if not tx.skips_proof {
      // Snapshots rely on these two.
      proved require after.extends(before)
      proved require if before.is_valid() { after.is_valid() }

      // A name with a byte order mark looks like one without. Older data may already have some.
      proved require after.has_same_marked_names(before)
    }
  }
}

spec fn State.has_same_marked_names(self, earlier: State) -> Bool {
  every name: Text {
    if name.contains("\u{feff}") {
      @accounts.has(name) == earlier.accounts.has(name)
        and @kinds.has(name) == earlier.kinds.has(name)
    }
  }
}

// ## Numbering

// Whether each name has a number of its own, each event has only numbers that are in use, and each
// kind has an event.
pub spec fn State.is_valid(self) -> Bool {
  is_numbering(@accounts.contents())
    and is_numbering(@kinds.contents())
    and every key: EventKey {
      if @events.row(key) is some(kind) {
        key.0 < @accounts.size() and key.2 < @events.size() and kind < @kinds.size()
      }
    }
    and every name: Text {
      if @kinds.row(name) is some(kind) {
        any key: EventKey { @events.row(key) == kind }
      }
    }
}

spec fn is_numbering(numbers: SpecMap<Text, u32>) -> Bool {
  every name: Text {
    if numbers.get(name) is some(number) {
      number < numbers.size() and every other: Text {
        if numbers.get(other) == number { other == name }
      }
    }
  }
}

pub proof fn new_state_is_valid() { claim State {}.is_valid() }

// Whether all that `earlier` had is here as it was, and whatever is new is numbered after it.
pub spec fn State.extends(self, earlier: State) -> Bool {
  continues_numbering(@accounts.contents(), earlier.accounts.contents())
    and continues_numbering(@kinds.contents(), earlier.kinds.contents())
    and @events.size() >= earlier.events.size()
    and every key: EventKey {
      @events.row(key) == earlier.events.row(key)
        or (earlier.events.row(key) is none and key.2 >= earlier.events.size())
    }
}

spec fn continues_numbering(numbers: SpecMap<Text, u32>, earlier: SpecMap<Text, u32>) -> Bool {
  numbers.size() >= earlier.size() and every name: Text {
    numbers.get(name) == earlier.get(name)
      or (not earlier.has(name) and numbers.get(name) is some(number) and number >= earlier.size())
  }
}

// What's proved of each change therefore holds across any number of them, or none.
pub proof fn changes_add_up(first: State, second: State, third: State) {
  claim first.extends(first)
  claim if second.extends(first) and third.extends(second) { third.extends(first) }
}

// ## Loading

// Whether the event is saved with this number, under its own account, time and name.
spec fn State.has_event(self, event: Event, number: Int) -> Bool {
  Size.of(number) is some(last_part)
    and @accounts.row(event.account) is some(account)
    and @kinds.row(event.name) is some(kind)
    and @events.row((account, event.time, last_part)) == kind
}

// Whether this has the events of `earlier`, then each of the batch's once, and no others.
spec fn State.has_added(self, earlier: State, batch: [Event]) -> Bool {
  @extends(earlier)
    and if earlier.is_valid() { @is_valid() }
    and @events.size() == earlier.events.size() + batch.size
    and every i, event in batch { @has_event(event, earlier.events.size() + i) }
    and every name: Text {
      if @accounts.has(name) {
        earlier.accounts.has(name) or batch.any(it => it.account == name)
      }
    }
    and every name: Text {
      if @kinds.has(name) { earlier.kinds.has(name) or batch.any(it => it.name == name) }
    }
}

// Returns false, and adds nothing, if this batch has been loaded before. So a client that didn't
// get its reply can send the batch again.
pub fn State.load(edit self, name: Name, batch: Batch) -> Bool {
  spec is_new = not (old @batches).has(name)
  claim if is_new { succeeds and result and @has_added(old self, batch.events) }

  // A name that's been used adds nothing, and is only confirmed for the same fingerprint.
  claim if not is_new {
    identical(self, old self) and if succeeds { not result }
  }

  claim succeeds == (@batches.row(name) == batch.fingerprint())

  fingerprint = batch.fingerprint()
  if @batches.get(name) is some(earlier) {
    if earlier == fingerprint { return false }
    fail Rejection { code: :exists, message: "batch {name} was loaded with different events" }
  }

  @batches.insert(name, fingerprint)
  @add_events(batch)
  true
}

fn State.add_events(edit self, batch: Batch) {
  claim @has_added(old self, batch.events) and identical(@batches, old @batches)

  for at in 0..batch.size() {
    invariant @has_added(old self, batch.events[..at]) and identical(@batches, old @batches)

    event = batch.event(at)
    account = @accounts.get(event.account) else @add_account(event.account)
    kind = @kinds.get(event.name) else @add_kind(event.name)
    @events.insert((account, event.time, @events.size()), kind)
  }
}

fn State.add_account(edit self, name: Str) -> AccountId {
  id = u32(@accounts.size())
  @accounts.insert(name, id)
  id
}

fn State.add_kind(edit self, name: Str) -> Kind {
  kind = u32(@kinds.size())
  @kinds.insert(name, kind)
  kind
}

// ## Reading

// Events, accounts and kinds are numbered as they're loaded and never change, so their counts are
// enough to say which ones there were. An open snapshot holds no copy of them.
pub data Snapshot { event_count: Size, account_count: Size, kind_count: Size }

pub fn State.snapshot(self) -> Snapshot {
  // It has all of the accounts, and shows every event under its account and its name.
  claim result.account_count == @accounts.size() and result.event_count == @events.size()
  claim if @is_valid() {
    every key: EventKey {
      if @events.has(key) { key.0 < result.account_count and result.shows(key.0, key) }
    }
  }

  claim if @is_valid() {
    every name: Text { @kind_of(result, name) == @kinds.row(name) }
  }

  Snapshot {
    event_count: @events.size(),
    account_count: @accounts.size(),
    kind_count: @kinds.size(),
  }
}

pub spec fn State.are_names_of(self, names: [Text], accounts: [AccountId]) -> Bool {
  names.size == accounts.size and every i, name in names { @accounts.row(name) == accounts[i] }
}

pub fn State.account_name(self, account: AccountId) -> Text {
  claim @accounts.row(result) == account

  (name, _) = @accounts.find(it => it.id, account) else panic("accounts are never removed")
  name
}

// Returns none if no event in the snapshot has this name.
pub fn State.kind_of(self, snapshot: Snapshot, name: Str) -> Kind? {
  kind = try @kinds.get(name)
  if kind < snapshot.kind_count { kind } else { none }
}

type EventRow = (EventKey, Kind)

// Whether the event with this key is the account's, and was loaded before the snapshot was opened.
spec fn Snapshot.shows(self, account: AccountId, key: EventKey) -> Bool {
  key.0 == account and key.2 < @event_count
}

// The order of the keys is by time, and then by when the events were loaded.
spec fn State.rows_of(self, snapshot: Snapshot, account: AccountId) -> [EventRow] {
  @events.entries().filter(((key, _)) => snapshot.shows(account, key))
}

spec fn as_occurrences(rows: [EventRow]) -> [Occurrence] {
  rows.map(((key, kind)) => Occurrence { time: key.1, kind })
}

pub fn State.history(self, snapshot: Snapshot, account: AccountId) -> History {
  // It has each of the account's events that the snapshot had, once and in order, and no others.
  claim result.events == as_occurrences(@rows_of(snapshot, account))

  var occurrences = List<Occurrence>()
  spec var seen: [EventRow] = []
  for row in @events.all().under(account) {
    invariant occurrences == as_occurrences(seen) and @are_shown(seen, snapshot, account)
    invariant @are_rest(_rest.rows_left(), seen, snapshot, account)

    (_, time, number) = row.key()
    if number < snapshot.event_count {
      occurrences.push(Occurrence { time, kind: row.value() })
      spec seen += [(row.key(), row.value())]
    }
  }

  proof only_one_listing(self, seen, snapshot, account)
  History { events: occurrences }
}

// Whether there's an event with this key, of any account, that the snapshot shows.
spec fn State.has_in(self, snapshot: Snapshot, key: EventKey) -> Bool {
  @events.has(key) and snapshot.shows(key.0, key)
}

// The time of the snapshot's newest event, or none if it has no events. This reads every event,
// since an index by time would cost memory for each of them.
pub fn State.latest_time(self, snapshot: Snapshot) -> Moment? {
  // None of the snapshot's events is later, and one of them is at that time.
  claim every key: EventKey {
    if @has_in(snapshot, key) { result is some(time) and key.1 <= time }
  }

  claim if result is some(time) {
    any key: EventKey { @has_in(snapshot, key) and key.1 == time }
  }

  var latest: Moment? = none
  for row in @events.all() {
    invariant every key: EventKey {
      if @has_in(snapshot, key) and not _rest.rows_left().has(key) {
        latest is some(time) and key.1 <= time
      }
    }

    (_, time, number) = row.key()
    if number < snapshot.event_count { latest = max(latest else time, time) }
  }

  latest
}

pub proof fn nothing_is_after_latest(state: State, snapshot: Snapshot, account: AccountId) {
  claim every event in state.history(snapshot, account).events {
    state.latest_time(snapshot) is some(time) and event.time <= time
  }
}

// Whether any event, of any account and at any time, has this name.
pub spec fn State.has_event_named(self, name: Text) -> Bool {
  @kinds.row(name) is some(kind) and any key: EventKey { @events.row(key) == kind }
}

// A snapshot knows just the names that events had when it was opened.
pub proof fn kinds_are_those_seen(then: State, now: State) {
  require then.is_valid() and now.extends(then)
  claim every name: Text {
    (now.kind_of(then.snapshot(), name) is not none) == then.has_event_named(name)
  }
}

// Whatever has been loaded since a snapshot was opened, it's read as it was then.
pub proof fn snapshot_is_fixed(then: State, now: State) {
  require now.extends(then)

  spec snapshot = then.snapshot()
  claim every account: AccountId {
    now.history(snapshot, account) == then.history(snapshot, account)
  } by {
    same_rows(then, now, snapshot, account)
  }

  claim every name: Text { now.kind_of(snapshot, name) == then.kind_of(snapshot, name) }
  claim now.latest_time(snapshot) == then.latest_time(snapshot)
  claim if now.is_valid() {
    every account: AccountId {
      if then.account_name(account) returns name and now.account_name(account) returns later {
        later == name
      }
    }
  }
}
