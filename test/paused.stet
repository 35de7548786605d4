// A client whose request pauses keeps its session, when others have filled the server's memory or
// want its place.
import tasks
import ./support/client { check_equal, check_one_of, Client, connect, load_request, with_server }

const no_room = "ERR full the server has no room for more events"
const no_slot = "ERR full the server has no room for this session"

fn events_of(first: Int, count: Size, name: Str) -> List<Text> {
  List.filled_by(count, i => "{(first + i).zero_pad(32)} 2027-01-01T00:00:00Z {name}")
}

fn session_with_group() -> Client {
  var analyst = connect()
  _ = analyst.send("SNAPSHOT")
  _ = analyst.send("FUNNEL f WITHIN 1d STEPS signup")
  check_equal(analyst.send("SAVE g SURVIVORS f 1")[0], "OK accounts=1")
  analyst
}

fn fill_with_signups(edit loader: Client) {
  var loaded = 0
  loop {
    reply = loader.try_load("fill{loaded}", events_of(loaded, 2_500, "signup"))
    if reply == no_room { return }
    check_equal(reply, "OK loaded=2500")
    loaded += 2_500
  }
}

// They all send a batch of `count` events at the same time, in pieces that end inside its lines.
fn load_in_pieces(edit analysts: [Client], count: Size, piece_size: Size, pause: Duration) {
  tasks.each(edit analysts, (i, analyst) => {
    request = load_request("by{piece_size}-{i}", events_of(0, count, "view"))
    cuts = List.filled_by(request.size / piece_size, n => Size((n + 1) * piece_size))
    check_one_of(analyst.send_slowly(request, cuts, pause)[0], ["OK loaded={count}", no_room])
    check_equal(
      analyst.send("LIST")[1..].join(", "),
      "name=f kind=funnel accounts=1 steps=1, name=g kind=group accounts=1",
    )
  })
}

// Holds sessions open until the server has no room for another.
fn take_every_slot() {
  var others = List<Client>()
  loop {
    var other = connect()
    if other.send("LIST")[0] == no_slot { return }
    others.push(other)
  }
}

// A listener that's full gives away the place of a client that has been silent for its first 5 s.
fn pause_in_first_request() {
  var newcomer = connect()
  (reply, _) = tasks.all(
    () => newcomer.send_slowly("LIST", [2], 8s),
    () => {
      _ = tasks.sleep(6s)
      take_every_slot()
    },
  )

  check_equal(reply[0], "OK lines=0 room=100")
}

fn main() {
  with_server("100000000", pause_in_first_request)
  with_server("100000000", () => {
    var loader = connect()
    loader.load("first", ["ann 2027-01-01T00:00:00Z signup"])
    var analysts = List<Client>()
    for _ in 0..10 { analysts.push(session_with_group()) }
    fill_with_signups(edit loader)

    load_in_pieces(edit analysts[..2], 2_500, 65_536, 1s)
    load_in_pieces(edit analysts, 2_500, 4_096, 100ms)
    load_in_pieces(edit analysts, 1, 50, 8s)
  })
}
