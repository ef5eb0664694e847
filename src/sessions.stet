// The daemon's side of the socket. It gathers each client's request without waiting for any client.
import conns { Conns }
import error
import json
import net
import sockets
import ./callers
import ./protocol { Reply, Request }
import ./requests { Caller }

pub type Sessions {
  listener: net.Conn,
  connections: Conns<Int>,
  unread: Map<Int, Session> = Map(),  // the connections whose requests haven't fully arrived
  deferred: List<Call> = [],          // the calls that couldn't be answered yet, oldest first
  resumed: Deque<Call> = Deque(),
  last_id: Int = 0,
}

type Session { caller: Caller, received: List<u8> = [] }

pub data Call { id: Int, caller: Caller, request: Request }

pub fn Sessions.listen(socket: Path) -> Sessions {
  listener = net.listen_at(socket)
  if Sockets.set_permissions(listener, 0o660, none, none) is :failed(reason) {
    fail error.other("can't open {socket.display()} to its group: {reason}")
  }

  limits = conns.Limits {
    max_unsent_bytes: 1 << 20,
    max_connections: 64,
    idle_timeout: 30s,
    write_timeout: 30s,
  }

  Sessions { listener, connections: Conns<Int>.new(limits) }
}

// Canceling this loses nothing.
pub fn Sessions.wait(edit self) { @connections.wait_and_accept([@listener.id()]) }

// Returns the next request that has fully arrived. Each has to be given to `reply` or `defer`.
pub fn Sessions.next_call(edit self) -> Call? {
  if @resumed.pop_front() is some(call) { return call }
  while @connections.next() is some(event) {
    match take event {
      :accepted(connection, _) => @accept(connection)
      :data(id, bytes) => if @receive(id, bytes) is some(call) { return call }
      :read_closed(id) => if @unread.swap_remove(id) is not none {
        @reply(id, :refused("a request has to end with a newline"))
      }
      :closed(id, _) => { _ = @unread.swap_remove(id) }
      :writable(_) => {}
    }
  }

  none
}

pub fn Sessions.reply(edit self, id: Int, reply: Reply) {
  // A connection's first send is never refused for its size, and a client that has left needs none.
  _ = @connections.send(id, json.encode(reply) + "\n")
  @connections.close(id)
}

// Sets a call aside until `resume`. Its connection doesn't time out meanwhile.
pub fn Sessions.defer(edit self, take call: Call) {
  @connections.pause(call.id, true)
  @deferred.push(call)
}

// Whether an earlier request to change the same shot, or for another reel, has been deferred.
pub fn Sessions.would_overtake(self, request: Request) -> Bool {
  if request is :reel(_, _) { return @deferred.any(call => call.request is :reel(_, _)) }
  name = request.subject() else return false
  @deferred.any(call => call.request.subject() == name)
}

// Has `next_call` return the deferred calls again, before any others.
pub fn Sessions.resume(edit self) {
  for call in replace(edit @deferred, []) {
    @connections.pause(call.id, false)
    @resumed.push_back(call)
  }
}

fn Sessions.accept(edit self, take connection: net.Conn) {
  caller = callers.identify(connection) else return
  @last_id += 1
  if @connections.add(@last_id, connection) { @unread[@last_id] = Session { caller } }
}

fn Sessions.receive(edit self, id: Int, bytes: [u8]) -> Call? {
  var session = try @unread.swap_remove(id)
  session.received.extend(bytes)
  (line, rest) = session.received.cut('\n')
  if line.size > protocol.max_request_bytes {
    @reply(id, :refused("the request is too long"))
    return none
  }

  if rest is none {
    @unread[id] = session
    return none
  }

  request = json.decode_strict<Request>(line) catch e {
    @reply(id, :refused("the request can't be read: {e}"))
    return none
  }

  Call { id, caller: session.caller, request }
}
