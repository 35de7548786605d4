// Why a walk of the table gives just an account's history, and why later loads don't change it.
part of state

// Whether these are rows that the snapshot shows of the account, in order and with none twice.
spec fn State.are_shown(self, rows: [EventRow], snapshot: Snapshot, account: AccountId) -> Bool {
  rows.all(((key, kind)) => @events.row(key) == kind and snapshot.shows(account, key))
    and every j in 0..rows.size {
      every i in 0..j { rows[i].0 < rows[j].0 }
    }
}

// Whether the rows that are left come after those that were seen, and no shown row is in neither.
spec fn State.are_rest(
  self,
  left: SpecMap<EventKey, Kind>,
  seen: [EventRow],
  snapshot: Snapshot,
  account: AccountId,
) -> Bool {
  every key: EventKey {
    if left.has(key) {
      every earlier in seen { earlier.0 < key }
    } else if @events.row(key) is some(kind) and snapshot.shows(account, key) {
      seen.has((key, kind))
    }
  }
}

spec fn State.are_all_shown(
  self,
  rows: [EventRow],
  snapshot: Snapshot,
  account: AccountId,
) -> Bool {
  @are_shown(rows, snapshot, account) and every key: EventKey {
    if @events.row(key) is some(kind) and snapshot.shows(account, key) { rows.has((key, kind)) }
  }
}

proof fn rows_are_all_shown(state: State, snapshot: Snapshot, account: AccountId) {
  claim state.are_all_shown(state.rows_of(snapshot, account), snapshot, account)
}

// There's only one way to list the same rows in order.
proof fn only_one_listing(state: State, rows: [EventRow], snapshot: Snapshot, account: AccountId) {
  require state.are_all_shown(rows, snapshot, account)
  claim rows == state.rows_of(snapshot, account)

  rows_are_all_shown(state, snapshot, account)
  spec expected = state.rows_of(snapshot, account)
  prove every row in rows { expected.has(row) }
  prove every row in expected { rows.has(row) }
}

proof fn same_rows(then: State, now: State, snapshot: Snapshot, account: AccountId) {
  require now.extends(then) and snapshot.event_count <= then.events.size()
  claim now.rows_of(snapshot, account) == then.rows_of(snapshot, account)

  only_one_listing(then, now.rows_of(snapshot, account), snapshot, account)
}
