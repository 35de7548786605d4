// As many clients as the server admits send requests of every kind and size, while their events and
// results fill its memory. Each request is carried out, or else refused with nothing changed,
// however slowly it arrives.
import random
import tasks
import ./client { check_equal, Client, connect, load_request, with_server }
import ./shortage { events_of, no_memory, no_room, take_every_slot }

// A client, and what the server has told it that it did.
type Analyst {
  client: Client,
  rng: random.Rng,
  is_slow: Bool,
  saved: List<Text> = [],
  loaded: Size = 0,
}

// A slow client pauses in some of its requests, after any of their bytes.
fn Analyst.send(edit self, request: Str) -> List<Text> {
  if @is_slow and @rng.below(5) == 0 {
    @client.send_slowly(request, [1 + @rng.below(request.size)], 1.5s)
  } else {
    @client.send(request)
  }
}

// The largest is the likeliest to be too much, so it's drawn half of the time.
fn Analyst.size_up_to(edit self, largest: Size) -> Size {
  if @rng.below(2) == 0 { largest } else { 1 + @rng.below(largest) }
}

fn Analyst.load(edit self, batch: Str) {
  count = @size_up_to(2_500)
  name_size = @size_up_to(256)
  events = events_of(batch, count, name_size, "e".repeat(name_size))
  reply = @send(load_request(batch, events))[0]
  if reply == no_room { return }
  check_equal(reply, "OK loaded={events.size}")
  @loaded += events.size
}

fn Analyst.save(edit self, name: Str, request: Str) {
  reply = @send(request)[0]
  if reply == no_memory { return }
  check_equal(reply.cut(' ').0, "OK")
  @saved.push(name)
}

fn Analyst.page(edit self) {
  limit = @size_up_to(2_500)
  reply = @send("PAGE first 0 {limit}")[0]
  if reply == no_memory { return }
  next: Text = if limit < 2_500 { "{limit}" } else { "end" }
  check_equal(reply, "OK lines={limit} accounts=2500 next={next}")
}

fn Analyst.act(edit self, name: Str) {
  match @rng.below(8) {
    0 | 1 => @load(name)
    2 | 3 => @page()
    4 => check_equal(@send("SNAPSHOT")[0].cut(' ').0, "OK")
    5 => @save(name, "FUNNEL {name} WITHIN 1h STEPS {"e ".repeat(@size_up_to(32))}")
    6 => @save(name, "SAVE {name} INTERSECT first first")
    else => if @saved.pop() is some(old_name) { check_equal(@send("FORGET {old_name}")[0], "OK") }
  }

  listed = @send("LIST")[1..].map(line => "{line.cut(' ').0.trim_prefix("name=")}")
  check_equal(listed.join(" "), (["first"] + @saved).join(" "))
}

// Its session has just the group `first`, of the first batch's accounts.
fn new_analyst(take client: Client, seed: Int, is_slow: Bool) -> Analyst {
  _ = client.send("FUNNEL f WITHIN 1h STEPS e")
  check_equal(client.send("SAVE first DROPOUTS f 1")[0], "OK accounts=2500")
  check_equal(client.send("FORGET f")[0], "OK")
  Analyst { client, rng: random.new(seed), is_slow }
}

pub fn run_crowd(rounds: Size, is_slow: Bool) {
  with_server("100000000", () => {
    var observer = connect()
    observer.load("first", events_of("first", 2_500, 256, "e".repeat(256)))
    admitted = take_every_slot("SNAPSHOT", "OK events=2500 accounts=2500")
    var analysts = List<Analyst>()
    for i, client in take admitted { analysts.push(new_analyst(client, i, is_slow)) }

    tasks.each(edit analysts, (i, analyst) => {
      for round in 0..rounds { analyst.act("n{i}-{round}") }
    })

    confirmed = 2_500 + analysts.sum(it => it.loaded)
    check_equal(observer.send("SNAPSHOT")[0].cut_last(' ').0, "OK events={confirmed}")
    if confirmed < 50_000 {
      panic("only {confirmed} events were accepted, though more would fit")
    }
  })
}
