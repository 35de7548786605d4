// What the scripts that run the server short of memory or connections share.
import ./client { check_equal, Client, connect }

// The refusals of a load, of any other request, and of a new connection.
pub const no_room = "ERR full the server has no room for more events"
pub const no_memory = "ERR full the server is short of memory"
pub const no_slot = "ERR full the server has no room for this session"

// One event for each of `count` accounts, whose names are padded to `account_size` bytes. The same
// prefix and size give the same accounts.
pub fn events_of(prefix: Str, count: Size, account_size: Size, event: Str) -> List<Text> {
  List.filled_by(count, i => {
    account = "{prefix}-{i}".pad_start(account_size, 'u')
    "{account} 2027-01-01T00:00:00Z {event}"
  })
}

// The session has the funnel f, and the group g of the accounts that have had this event.
pub fn session_with_group(event: Str, group_size: Size) -> Client {
  var analyst = connect()
  _ = analyst.send("SNAPSHOT")
  _ = analyst.send("FUNNEL f WITHIN 1h STEPS {event}")
  check_equal(analyst.send("SAVE g SURVIVORS f 1")[0], "OK accounts={group_size}")
  analyst
}

// Loads full batches until one is refused. Their accounts have the prefixes 0, 1, 2 and so on.
pub fn fill_with_events(edit loader: Client, account_size: Size, event: Str) {
  var batch = 0
  loop {
    reply = loader.try_load("fill{batch}", events_of("{batch}", 2_500, account_size, event))
    if reply == no_room { return }
    check_equal(reply, "OK loaded=2500")
    batch += 1
  }
}

// Opens sessions, each with this request, until the server has no room for another.
pub fn take_every_slot(request: Str, expected: Str) -> List<Client> {
  var admitted = List<Client>()
  loop {
    var newcomer = connect()
    reply = newcomer.send(request)[0]
    if reply == no_slot { return admitted }
    check_equal(reply, expected)
    admitted.push(newcomer)
  }
}
