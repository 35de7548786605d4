// A session that fills the server's memory is refused, keeps what it has, and can make room.
import ./support/client { check_equal, connect, with_server }
import ./support/shortage { events_of, no_memory }

const funnel = "WITHIN 1h STEPS signup"

fn main() {
  with_server("100000000", () => {
    var analyst = connect()
    for batch in 0..100 {
      analyst.load("b{batch}", events_of("u{batch}", 2_000, 0, "signup"))
    }

    check_equal(analyst.send("SNAPSHOT")[0], "OK events=200000 accounts=200000")
    var saved = 0
    loop {
      reply = analyst.send("FUNNEL f{saved} {funnel}")[0]
      if reply == no_memory { break }
      check_equal(reply, "OK lines=1 accounts=200000")
      saved += 1
    }

    check_equal(analyst.send("LIST")[0], "OK lines={saved} room={100 - saved}")
    for i in 1..saved { check_equal(analyst.send("FORGET f{i}")[0], "OK") }
    check_equal(analyst.send("SAVE g SURVIVORS f0 1")[0], "OK accounts=200000")
    check_equal(analyst.send("FUNNEL again {funnel}")[0], "OK lines=1 accounts=200000")
  })
}
