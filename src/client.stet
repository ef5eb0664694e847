// The animator's side of the socket.
import error
import json
import net
import tasks
import ./protocol { Reply, Request }

// Without a reply, there's no telling whether the request was carried out.
pub data NoReply {}

pub fn ask(folder: Path, request: Request) -> Reply {
  tasks.limit_waits(1m, () => {
    connection = net.connect_at("{folder}/socket")
    var received = List<u8>()
    {
      connection.add(json.encode(request) + "\n")
      while connection.next() is some(bytes) { received.append(bytes) }
    } catch error.Error(_) {
      fail NoReply {}
    }

    json.decode<Reply>(received) catch _ { fail NoReply {} }
  })
}
