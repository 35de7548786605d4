// Once events have filled the server's memory, large requests are refused, and no session is lost.
import tasks
import ./support/client { check_equal, check_one_of, Client, connect, with_server }
import ./support/shortage { events_of, fill_with_events, no_memory, no_room, session_with_group }

fn main() {
  with_server("100000000", () => {
    first = events_of("first", 2_500, 256, "a")
    var loader = connect()
    loader.load("first", first)
    var analysts = List<Client>()
    for _ in 0..12 { analysts.push(session_with_group("a", 2_500)) }
    fill_with_events(edit loader, 36, "a")

    tasks.each(edit analysts, (i, analyst) => {
      for round in 0..5 {
        page = analyst.send("PAGE g 0 2500")
        check_one_of(page[0], ["OK lines=2500 accounts=2500 next=end", no_memory])
        batch = "b{i}-{round}"
        reply = analyst.try_load(batch, events_of(batch, 2_500, 36, "a"))
        check_one_of(reply, ["OK loaded=2500", no_room])
      }

      check_equal(analyst.send("LIST")[0], "OK lines=2 room=98")
    })

    // By itself, a client can still read a page, and find out that a batch was saved.
    check_equal(analysts[0].send("PAGE g 0 100")[0], "OK lines=100 accounts=2500 next=100")
    check_equal(loader.try_load("first", first), "OK repeated=2500")
  })
}
