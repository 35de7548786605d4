// A client that closes only its sending side still gets a reply to each whole request. This is a
// script because a scene can only close both sides.
import ./support/client { check_equal, connect, with_server }

fn main() {
  with_server("100000000", () => {
    var sender = connect()
    replies = sender.send_and_finish("LOAD a 1\nann 2027-01-01T00:00:00Z signup\nSNAPSHOT\nLIST")
    check_equal(replies, "OK loaded=1\nOK events=1 accounts=1\n")
  })
}
