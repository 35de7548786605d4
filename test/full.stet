// Once events have filled the server's memory, large requests are refused, and no session is lost.
import tasks
import ./support/client { check_equal, check_one_of, Client, connect, with_server }

const no_room = "ERR full the server has no room for more events"
const no_memory = "ERR full the server is short of memory"

fn events_of(batch: Str, name_size: Size) -> List<Text> {
  List.filled_by(2_500, i => "{"{batch}-{i}".pad_start(name_size, 'u')} 2027-01-01T00:00:00Z a")
}

fn session_with_group() -> Client {
  var analyst = connect()
  _ = analyst.send("SNAPSHOT")
  _ = analyst.send("FUNNEL f WITHIN 1h STEPS a")
  check_equal(analyst.send("SAVE g SURVIVORS f 1")[0], "OK accounts=2500")
  analyst
}

fn fill_with_events() {
  var loader = connect(), batch = 0
  loop {
    reply = loader.try_load("fill{batch}", events_of("{batch}", 36))
    if reply == no_room { return }
    check_equal(reply, "OK loaded=2500")
    batch += 1
  }
}

fn main() {
  with_server("100000000", () => {
    var loader = connect()
    loader.load("first", events_of("first", 256))
    var analysts = List<Client>()
    for _ in 0..12 { analysts.push(session_with_group()) }
    fill_with_events()

    tasks.each(edit analysts, (i, analyst) => {
      for round in 0..5 {
        page = analyst.send("PAGE g 0 2500")
        check_one_of(page[0], ["OK lines=2500 accounts=2500 next=end", no_memory])
        batch = "b{i}-{round}"
        check_one_of(analyst.try_load(batch, events_of(batch, 36)), ["OK loaded=2500", no_room])
      }

      check_equal(analyst.send("LIST")[0], "OK lines=2 room=98")
    })

    // By itself, a client can still read a page, and find out that a batch was saved.
    check_equal(analysts[0].send("PAGE g 0 100")[0], "OK lines=100 accounts=2500 next=100")
    check_equal(loader.try_load("first", events_of("first", 256)), "OK repeated=2500")
  })
}
