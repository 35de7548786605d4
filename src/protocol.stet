// Parses the lines that a client sends. README.md describes the protocol.
import time
import ./definition { AsOf, Definition }
import ./events { byte_order_mark, Event, Name, parse_event_name, parse_name }
import ./funnel { Period }
import ./outcome { Cohort }
import ./rejection { bad, Rejection }

pub const max_line_size = 8_192

// An event adds up to three rows, and other loads wait for them all.
pub const max_batch_size = 2_500
const max_page_size = 2_500

pub type Request =
  | load(batch: Name, count: Size)  // That many lines follow, each with an event.
  | bad_load                        // There's no telling how many lines follow.
  | quit
  | command(Command)

// These work on the client's own session.
pub type Command =
  | snapshot
  | funnel(name: Name, among: Name?, definition: Definition)
  | save(name: Name, selection: Selection)
  | page(group: Name, offset: Size, limit: Size)
  | list
  | forget(name: Name)

// The accounts that go into a new group.
pub type Selection =
  | of_step(cohort: Cohort, funnel: Name, step: Size)
  | intersection(first: Name, second: Name)

pub fn parse_request(line: [u8]) -> Request {
  // A line that isn't UTF-8 has no words, but events may still follow it.
  words = line.utf8()?.words().list() else []
  if line.words().first() == "LOAD".bytes { return parse_load(words) else :bad_load }
  if words is ["QUIT"] { :quit } else { :command(parse_command(words)) }
}

fn parse_command(words: [Str]) -> Command {
  match words {
    ["SNAPSHOT"] => :snapshot
    ["FUNNEL", name, ..] => parse_funnel(name, words[2..])
    ["SAVE", name, word, funnel, step] if cohort_named(word) is some(cohort) =>
      :save(parse_name(name), :of_step(cohort, parse_name(funnel), parse_step(step)))
    ["SAVE", name, "INTERSECT", first, second] =>
      :save(parse_name(name), :intersection(parse_name(first), parse_name(second)))
    ["PAGE", group, offset, limit] => :page(
      parse_name(group),
      parse_number(offset, 0, Size.largest()) else fail bad("an offset is a number from 0"),
      parse_number(limit, 1, max_page_size)
        else fail bad("a page has 1 to {max_page_size} accounts"),
    )
    ["LIST"] => :list
    ["FORGET", name] => :forget(parse_name(name))
    else => fail explain_usage(words.first() else "")
  }
}

table cohort_named(word: Str) -> Cohort? {
  "SURVIVORS" => :survivors
  "DROPOUTS"  => :dropouts
  "PENDING"   => :pending
  "LOST"      => :lost
  else        => none
}

// Of several mistakes, the client is told of the one that's found first here.
fn parse_funnel(name_text: Str, words: [Str]) -> Command {
  written = split_funnel(words)
  name = parse_name(name_text)
  among = written.among.map(parse_name)
  limit = definition.parse_limit(written.limit)
  steps = definition.parse_steps(written.steps)
  period = parse_period(written.from, written.until)
  as_of = written.as_of.map(parse_as_of)
  :funnel(name, among, Definition { steps, limit, period, as_of })
}

// Each is written as its keyword and one more word, before STEPS.
table Clause | keyword: Str {
  among      | "AMONG"
  from       | "FROM"
  until      | "UNTIL"
  as_of      | "ASOF"
  within     | "WITHIN"
}

// The word that each clause was given, and those after STEPS.
data WrittenFunnel { among: Str?, from: Str?, until: Str?, as_of: Str?, limit: Str, steps: [Str] }

fn split_funnel(words: [Str]) -> WrittenFunnel {
  var at: Size = 0
  among = read_clause(words, edit at, :among)
  from = read_clause(words, edit at, :from)
  until = read_clause(words, edit at, :until)
  as_of = read_clause(words, edit at, :as_of)

  // This leaves out the clauses that have been read, since AMONG's group may be named STEPS. And it
  // comes before WITHIN is needed, so that a WITHIN that's late isn't just reported as missing.
  if has_late_clause(words[at..]) { fail bad("clauses go before STEPS") }

  limit = read_clause(words, edit at, :within) else fail explain_usage("FUNNEL")
  if words.get(at) != "STEPS" { fail explain_usage("FUNNEL") }
  WrittenFunnel { among, from, until, as_of, limit, steps: words[at + 1..] }
}

// If the word at `at` is this clause's keyword, returns the one after it, and moves past both.
fn read_clause(words: [Str], edit at: Size, clause: Clause) -> Str? {
  if words.get(at) != clause.keyword { return none }
  value = try words.get(at + 1)
  at += 2
  value
}

// Whether a clause's keyword comes after STEPS, where it would be taken for a step.
fn has_late_clause(words: [Str]) -> Bool {
  start = words.find("STEPS") else return false
  words[start..].any(word => Clause.all.any(it => it.keyword == word))
}

fn parse_period(from: Str?, until: Str?) -> Period {
  period = Period { from: from.map(parse_time), until: until.map(parse_time) }
  if period.from is some(start) and period.until is some(end) and start >= end {
    fail bad("FROM has to be before UNTIL")
  }

  period
}

fn parse_as_of(word: Str) -> AsOf {
  if word == "LATEST" { :latest } else { :written(parse_time(word)) }
}

const usages: List<Text> = [
  "SNAPSHOT",
  "FUNNEL NAME [AMONG GROUP] [FROM TIME] [UNTIL TIME] [ASOF TIME|LATEST] WITHIN LIMIT STEPS STEP...",
  "SAVE NAME SURVIVORS|DROPOUTS|PENDING|LOST FUNNEL STEP, or SAVE NAME INTERSECT GROUP GROUP",
  "PAGE GROUP OFFSET LIMIT",
  "LIST",
  "FORGET NAME",
  "QUIT",
]

fn explain_usage(verb: Str) -> Rejection {
  usage = usages.first_where(it => it.cut(' ').0 == verb)
    else return Rejection { code: :unknown, message: "that isn't a command" }
  bad("expected {usage}")
}

fn parse_load(words: [Str]) -> Request? {
  [_, batch, count] = words else return none
  :load(try Name.of(batch), try parse_number(count, 1, max_batch_size))
}

pub fn parse_event(line: [u8]) -> Event {
  text = line.utf8()?.trim_prefix(byte_order_mark) else fail bad("it isn't UTF-8")
  [account_text, time_text, name_text] =
    text.words().list() else fail bad("expected ACCOUNT TIME EVENT")
  account = parse_name(account_text)
  moment = parse_time(time_text)
  name = parse_event_name(name_text)
  if account.contains(byte_order_mark) or name.contains(byte_order_mark) {
    fail bad("a byte order mark can only begin the line")
  }

  Event { account, time: moment, name }
}

fn parse_time(word: Str) -> Moment {
  time.parse(word) else fail bad("a time looks like 2027-01-31T09:30:00Z")
}

fn parse_step(word: Str) -> Size {
  parse_number(word, 1, Size.largest()) else fail bad("a step is a number from 1")
}

fn parse_number(word: Str, low: Size, high: Size) -> Size? {
  number = try word.parse_digits(10)
  if low <= number <= high { Size.of(number) } else { none }
}
