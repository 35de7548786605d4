// What one connection has open, and the commands that work on it.
import cores
import tasks
import server/config
import ./analysis
import ./definition { Definition }
import ./events { Name }
import ./group { AccountId, Group }
import ./outcome { Cohort, Outcome }
import ./protocol { Command, Selection }
import ./rejection { bad, Rejection }
import ./report
import ./state { Snapshot, State }

const max_saved = 100

// Nothing that's saved ever changes, even when a newer snapshot is opened.
type Saved = funnel(Frozen<Outcome>) | group(Frozen<Group>)

fn Saved.describe(self) -> Text {
  match self {
    :funnel(found) => "kind=funnel accounts={found.progress.size} steps={found.step_count}"
    :group(found) => "kind=group accounts={found.accounts.size}"
  }
}

pub type Session { snapshot: Snapshot? = none, saved: Map<Text, Saved> = Map() }

pub fn Session.new() -> Session { Session {} }

// Whether the client would lose anything if its connection were closed.
pub fn Session.has_work(self) -> Bool { @snapshot is not none }

// Returns the reply.
pub fn Session.run(edit self, state: Frozen<State>, command: Command) -> Frozen<Text> {
  // A refusal changes nothing. A command that's in order can only be refused as `full` or `down`,
  // and any other is always refused.
  claim if fails { identical(self, old self) }
  claim if (old self).accepts(state, command) {
    succeeds or fails Rejection { code: :full | :down, .. }
  } else {
    fails
  }

  // Only SNAPSHOT changes the snapshot, and a command leaves every other name as it was.
  claim @snapshot == if command is :snapshot { some(state.snapshot()) } else { old @snapshot }
  claim every name: Text {
    is_target(command, name) or identical(@saved.get(name), (old @saved).get(name))
  }

  claim if succeeds and command is :forget(name) { not @saved.has(name) }

  // A funnel is run on the session's own snapshot, and what's kept is what was reported.
  claim if succeeds and command is :funnel(name, among, definition) {
    @snapshot is some(snapshot) and @saved.get(name) is some(:funnel(saved)) and {
      expected = analysis.answer(state, snapshot, (old self).accounts_for(among), definition)
      saved == expected.outcome and result == expected.reply
    }
  }

  // A new group has exactly the accounts that were asked for.
  claim if succeeds and command is :save(name, selection) {
    @saved.get(name) is some(:group(saved))
      and result == "OK accounts={saved.accounts.size}"
      and every account: AccountId {
        saved.accounts.has(account) == (old self).selects(selection, account)
      }
  }

  // A page is of the group that was named, and shows its accounts by their own names.
  claim if succeeds and command is :page(name, offset, limit) {
    @saved.get(name) is some(:group(found))
      and any report.of_page(names, total, next) returned text {
        text == result
          and total == found.accounts.size
          and next == found.page(offset, limit).next
          and state.are_names_of(names, found.page(offset, limit).accounts)
      }
  }

  match command {
    :snapshot => {
      snapshot = state.snapshot()
      @snapshot = snapshot
      Frozen.of("OK events={snapshot.event_count} accounts={snapshot.account_count}")
    }
    :funnel(name, among, definition) => Frozen.of(@run_funnel(state, name, among, definition))
    :save(name, selection) => {
      @check_can_save(name)
      selected = compute(() => Frozen.of(@select(selection)))
      @saved[name] = :group(selected)
      Frozen.of("OK accounts={selected.accounts.size}")
    }
    :page(name, offset, limit) => {
      found = @group_named(name)
      compute(() => {
        page = found.page(offset, limit)
        names = page.accounts.map(account => state.account_name(account))
        Frozen.of(report.of_page(names, found.accounts.size, page.next))
      })
    }
    :list => {
      lines = @saved.map((name, saved) => "name={name} {saved.describe()}")
      Frozen.of(report.listing("room={max_saved - @saved.size}", lines))
    }
    :forget(name) => {
      if not @saved.has(name) {
        fail Rejection { code: :missing, message: "nothing is named {name}" }
      }

      @saved.retain((other, _) => other != name)
      Frozen.of("OK")
    }
  }
}

fn Session.run_funnel(
  edit self,
  state: Frozen<State>,
  name: Name,
  group_name: Name?,
  definition: Definition,
) -> Text {
  snapshot = @open_snapshot()
  @check_can_save(name)
  answer = compute(() => analysis.answer(state, snapshot, @accounts_for(group_name), definition))
  @saved[name] = :funnel(answer.outcome)
  answer.reply
}

// The accounts that a funnel is run over.
fn Session.accounts_for(self, group_name: Name?) -> Frozen<Group> {
  claim if succeeds {
    every account: AccountId {
      result.accounts.has(account)
        == if group_name is some(name) {
          @is_in_group(name, account)
        } else {
          @snapshot is some(snapshot) and account < snapshot.account_count
        }
    }
  }

  match group_name {
    some(name) => @group_named(name)
    none => Frozen.of(group.everyone(u32(@open_snapshot().account_count)))
  }
}

fn Session.select(self, selection: Selection) -> Group {
  claim succeeds == @can_select(selection)
  claim if succeeds {
    every account: AccountId { result.accounts.has(account) == @selects(selection, account) }
  }

  match selection {
    :of_step(cohort, funnel, step) => @funnel_with(cohort, funnel, step).group(cohort, step)
    :intersection(first, second) => @group_named(first).intersect(@group_named(second))
  }
}

const no_memory: Rejection = Rejection { code: :full, message: "the server is short of memory" }

// Runs work that grows with the number of accounts or of lines. Other sessions are served in the
// meantime, and if memory runs out, it's the work that ends and not the session.
fn compute<T: Copy + Owned>(work: pure fn() -> T fails Rejection allowing tasks.Pauses) -> T {
  stopped = Rejection { code: :down, message: "the server is stopping" }
  result = tasks.isolated(() => cores.compute(work)) catch tasks.StopReport(stop) {
    match stop.reason {
      :memory => fail no_memory
      :canceled | :shutdown => fail stopped
      :panic | :cpu => panic("a computation was stopped: {stop}")
    }
  }

  result else fail stopped
}

// ## Looking things up

// The named funnel, if it has this cohort at this step.
fn Session.funnel_with(self, cohort: Cohort, name: Name, step: Size) -> Frozen<Outcome> {
  some(:funnel(found)) = @saved.get(name)
    else fail Rejection { code: :missing, message: "there's no funnel named {name}" }
  if step > found.step_count {
    fail bad("{name} has {found.step_count.with_noun("step", "steps")}")
  }

  if cohort is :pending | :lost and not found.is_split(step) {
    fail bad("PENDING and LOST need a funnel with ASOF, and a step after the first")
  }

  found
}

fn Session.group_named(self, name: Name) -> Frozen<Group> {
  some(:group(found)) = @saved.get(name)
    else fail Rejection { code: :missing, message: "there's no group named {name}" }
  found
}

fn Session.open_snapshot(self) -> Snapshot {
  @snapshot else fail Rejection { code: :missing, message: "open a SNAPSHOT first" }
}

fn Session.check_can_save(self, name: Name) {
  if @saved.has(name) {
    fail Rejection { code: :exists, message: "the name {name} is in use" }
  }

  if @saved.size >= max_saved {
    fail Rejection { code: :full, message: "a session holds {max_saved} names, so FORGET one" }
  }

  if not config.has_memory_for_growth() { fail no_memory }
}

// ## What the claims mean

spec fn is_target(command: Command, name: Str) -> Bool {
  match command {
    :funnel(target, _, _) | :save(target, _) | :forget(target) => name == target
    :snapshot | :page(_, _, _) | :list => false
  }
}

spec fn Session.accepts(self, state: State, command: Command) -> Bool {
  match command {
    :snapshot | :list => true
    :funnel(name, among, definition) => @snapshot is some(snapshot)
      and not analysis.lacks_date(state, snapshot, definition)
      and @has_room_for(name)
      and if among is some(chosen) { @has_group(chosen) }
    :save(name, selection) => @has_room_for(name) and @can_select(selection)
    :page(name, _, _) => @has_group(name)
    :forget(name) => @saved.has(name)
  }
}

spec fn Session.has_room_for(self, name: Name) -> Bool {
  not @saved.has(name) and @saved.size < max_saved
}

spec fn Session.has_group(self, name: Name) -> Bool { @saved.get(name) is some(:group(_)) }

spec fn Session.can_select(self, selection: Selection) -> Bool {
  match selection {
    :of_step(cohort, funnel, step) => @saved.get(funnel) is some(:funnel(found))
      and step <= found.step_count
      and if cohort is :pending | :lost { found.has_date and step >= 2 }
    :intersection(first, second) => @has_group(first) and @has_group(second)
  }
}

spec fn Session.selects(self, selection: Selection, account: AccountId) -> Bool {
  match selection {
    :of_step(cohort, funnel, step) =>
      @saved.get(funnel) is some(:funnel(found)) and found.places(account, cohort, step)
    :intersection(first, second) => @is_in_group(first, account) and @is_in_group(second, account)
  }
}

spec fn Session.is_in_group(self, name: Name, account: AccountId) -> Bool {
  @saved.get(name) is some(:group(found)) and found.accounts.has(account)
}
