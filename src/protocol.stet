// What goes over the socket. A client sends one request as a line of JSON, and the daemon sends one
// reply in the same way and closes the connection.
import json { Json }
import ./reels { Reel }
import ./reports { Listing, NoticeLine, Summary }
import ./shots { Amendment, Order, ShotName }

pub const max_request_bytes = 64 << 10

pub type Request =
  | submit(Order)
  | amend(shot: ShotName, amendment: Amendment)
  | retry(ShotName)
  | remove(ShotName)
  | overview
  | list(ShotName)
  | notices
  | reel(name: ShotName, shots: List<ShotName>)

pub Request is Json

// The shot that a request would change.
pub fn Request.subject(self) -> Str? {
  match self {
    :submit(order) => order.name
    :amend(name, _) | :retry(name) | :remove(name) => name
    :overview | :list(_) | :notices | :reel(_, _) => none
  }
}

pub type Reply =
  | accepted(version: Int)
  | done
  | overview(List<Summary>)
  | listing(Listing)
  | notices(List<NoticeLine>)
  | reel(Reel)
  | refused(Text)

pub Reply is Json
