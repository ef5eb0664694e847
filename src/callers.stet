// Finds out who is at the other end of a connection. The kernel says, so a client can't lie.
import io
import net
import sockets
import unix
import ./requests { Caller }
import ./shots { User }

pub fn identify(connection: net.Conn) -> Caller? {
  claim if result is some(caller) {
    last Sockets.peer_credentials returned :known(peer) and caller.user.id == peer.user
  }

  claim if result is some(caller) and caller.is_operator {
    caller.user.id == 0 or (last Process.user returned own and caller.user.id == own)
  }

  :known(peer) = Sockets.peer_credentials(connection) else return none

  // The name is only shown, so a user who can't be looked up goes by their number.
  accounts = io.read("/etc/passwd") catch _ { [] }
  Caller {
    user: User {
      id: peer.user,
      name: name_in(accounts.utf8_lossy(), peer.user) else "{peer.user}",
    },
    is_operator: peer.user == 0 or peer.user == Process.user(),
  }
}

fn name_in(accounts: Str, id: Int) -> Text? {
  for line in accounts.lines() {
    if line.split(':').list() is [name, _, number, ..] and number.to_int() == id { return name }
  }

  none
}

expect name_in("root:x:0:0::/root:/bin/sh\nann:x:1001:100::/home/ann:/bin/sh\n", 1001) == "ann"
expect name_in("ann:x:1001:100::/home/ann:/bin/sh\n+\n", 100) is none
