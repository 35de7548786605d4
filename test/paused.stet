// A client whose request pauses keeps its session, when others have filled the server's memory or
// want its place.
import tasks
import ./support/client { check_equal, check_one_of, Client, connect, load_request, with_server }
import ./support/shortage {
  events_of, fill_with_events, no_room, session_with_group, take_every_slot,
}

const account_size = 32

// They all send a batch of `count` events at the same time, in pieces that end inside its lines.
fn load_in_pieces(edit analysts: [Client], count: Size, piece_size: Size, pause: Duration) {
  tasks.each(edit analysts, (i, analyst) => {
    request = load_request("by{piece_size}-{i}", events_of("0", count, account_size, "view"))
    cuts = List.filled_by(request.size / piece_size, n => Size((n + 1) * piece_size))
    check_one_of(analyst.send_slowly(request, cuts, pause)[0], ["OK loaded={count}", no_room])
    check_equal(
      analyst.send("LIST")[1..].join(", "),
      "name=f kind=funnel accounts=1 steps=1, name=g kind=group accounts=1",
    )
  })
}

// A listener that's full gives away the place of a client that has been silent for its first 5 s.
fn pause_in_first_request() {
  var newcomer = connect()
  (reply, _) = tasks.all(
    () => newcomer.send_slowly("LIST", [2], 8s),
    () => {
      _ = tasks.sleep(6s)
      _ = take_every_slot("LIST", "OK lines=0 room=100")
    },
  )

  check_equal(reply[0], "OK lines=0 room=100")
}

fn main() {
  with_server("100000000", pause_in_first_request)
  with_server("100000000", () => {
    var loader = connect()
    loader.load("first", ["ann 2027-01-01T00:00:00Z signup"])
    var analysts = List<Client>()
    for _ in 0..10 { analysts.push(session_with_group("signup", 1)) }
    fill_with_events(edit loader, account_size, "signup")

    load_in_pieces(edit analysts[..2], 2_500, 65_536, 1s)
    load_in_pieces(edit analysts, 2_500, 4_096, 100ms)
    load_in_pieces(edit analysts, 1, 50, 8s)
  })
}
