// Who may do what, when several accounts use the socket.
import json
import net
import sockets
import tasks
import unix
import server/scenarios { CommandResult, read_file, run_command, wait, write_file }
import ../main
import ../protocol { Reply, Request }
import ../shots { Order }
import ../helpers/fake_programs { run_other_program }
import ../helpers/fixtures
import ../helpers/machine { frames, refused }
import ../helpers/printed { column }

with scenarios

table Account | id: Int {
  root        | 0
  daemon      | 900
  ann         | 1001
  bo          | 1002
  unlisted    | 2000  // not in /etc/passwd
}

// Every simulated process belongs to root, so this stands in for the kernel. It gives a connection
// the account that was last passed to `sign_in`. So clients have to connect one at a time.
data Kernel {}

fn sign_in(id: Int) { write_file("account", "{id}") }

Kernel is Sockets {
  fn peer_credentials(self, connection: net.Conn) -> Sockets.peer_credentials {
    :known(peer) = Sockets.peer_credentials(connection) else return :unknown
    user = read_file("account")?.to_int() else panic("a client signs in first")
    :known(sockets.Credentials { ..peer, user })
  }

  forward open, pair, set_option, get_option, bind, listen, connect, set_permissions, interfaces
  forward peer_address, local_address, original_destination, peer_namespaces
  forward send_descriptors, receive_descriptors, inherited, inherited_input
}

Kernel is Process {
  fn user(self) -> Int { Account.daemon.id }

  forward pid, group, identity, groups, is_alive, resource_limit, priority, host_name, system, uname
  forward program_name, program_path, cpu_count, cpus, resource_usage, read_clock
}

fn main_with_accounts() -> u8 {
  with Sockets, Process = Kernel {} { main.main() }
}

fn Account.run(self, arguments: Str) -> CommandResult {
  sign_in(@id)
  run_command(arguments)
}

fn Account.frames(self, arguments: Str) -> Text {
  sign_in(@id)
  frames(arguments)
}

fn start_daemon() { _ = machine.start_daemon("--workers 2 --notify mail") }

fn with_daemon(scene: fn()) {
  listed = Account.all.filter(account => account is not :unlisted)
  accounts = listed.map(account => "{account.name}:x:{account.id}:100::/:/bin/sh\n").join("")
  scenarios.run(
    main_with_accounts,
    autostart: false,
    settings: ["FRAMES_QUEUE=q"],
    files: [("/etc/passwd", accounts), ("scenes/bad.scene", "1m crashes")],
    other_programs: run_other_program,
    () => {
      start_daemon()
      scene()
    },
  )
}

fn submit(shot: Str) -> Text { "submit {shot} bad.scene --frames 1-2 --by 8h" }

test "only its owner, the daemon's user and root can change a shot, also after a power cut" {
  asker = each(Account.all)
  request = each(submit("a"), "amend a --priority 0", "amend a --frames 1-8", "retry a", "remove a")
  has_power_cut = each(false, true)
  with_daemon(() => {
    _ = Account.ann.frames(submit("a"))
    _ = Account.bo.frames(submit("b"))  // Owning one shot gives no right to another.
    wait(3m)
    if has_power_cut {
      scenarios.power_loss()
      start_daemon()
    }

    (a_before, b_before) = (frames("status a"), frames("status b"))
    outcome = asker.run(request)
    if asker is :bo | :unlisted {
      expect outcome == refused("that shot belongs to ann") and frames("status a") == a_before
    } else {
      expect outcome.exit_code == 0 and run_command("status a").stdout != a_before
    }

    expect frames("status b") == b_before
  })
}

test "each owner is told about their own shots, even one who has no name" {
  with_daemon(() => {
    _ = Account.ann.frames(submit("a"))
    _ = Account.unlisted.frames(submit("b"))
    wait(3m)
    failure = "frame 2 failed, and others may: the render command exited with 7"
    expect read_file("mailbox") == "to ann: a v1: {failure}\nto 2000: b v1: {failure}\n"
    expect Account.ann.frames("notices") == "2027-03-01 09:01  a v1  {failure}\n"
    expect Account.unlisted.frames("notices") == "2027-03-01 09:02  b v1  {failure}\n"
    expect Account.bo.frames("notices") == "There are no notices for you.\n"
  })
}

test "a shot belongs to whoever submitted its version" {
  with_daemon(() => {
    _ = Account.ann.frames(submit("a"))
    _ = Account.root.frames("amend a --priority 90")
    expect column("a", "OWNER") == "ann"
    _ = Account.ann.frames("remove a")
    expect Account.bo.frames(submit("a")) == "queued as version 2\n"
    expect Account.ann.run("remove a") == refused("that shot belongs to bo")
    _ = Account.root.frames(submit("a"))
    expect Account.bo.run("remove a") == refused("that shot belongs to root")
  })
}

// Connects as each account in turn, and then sends all the requests together.
fn ask_at_once(calls: [(Account, Request)]) -> List<Reply> {
  connections = calls.map(((account, _)) => {
    sign_in(account.id)
    connection = net.connect_at("q/socket")
    wait(1s)
    connection
  })

  simulate(only: [], () => tasks.map_index(calls.size, at => {
    connections[at].add(json.encode(calls[at].1) + "\n")
    var received = List<u8>()
    while connections[at].next() is some(bytes) { received.append(bytes) }
    json.decode<Reply>(received)
  }))
}

test "of two animators who submit one name at once, one gets it and the other is refused" {
  with_daemon(() => {
    animators = [Account.ann, Account.bo]
    order = Order { ..fixtures.order("a", 2), scene: "bad.scene", deadline: Clock.now() + 8h }
    replies = ask_at_once(animators.map(animator => (animator, Request.submit(order))))
    winner = if column("a", "OWNER") == "ann" { 0 } else { 1 }
    expect replies[winner] == :accepted(1)
    expect replies[1 - winner] == :refused("that shot belongs to {animators[winner].name}")
  })
}

test "a stranger isn't taken for the owner or root, who are connected at the same time" {
  with_daemon(() => {
    _ = Account.ann.frames(submit("a"))
    expect ask_at_once([(:ann, :retry("a")), (:bo, :remove("a")), (:root, :retry("a"))])
      == [:done, :refused("that shot belongs to ann"), :done]
  })
}

test "anyone can make a reel of anyone's shots" {
  with_daemon(() => {
    _ = Account.ann.frames(submit("a"))
    wait(3m)
    for at, asker in Account.all {
      expect asker.frames("reel dailies a").ends_with(" q/reels/dailies/v{at + 1}\n")
    }
  })
}
