// Proves the rules that are about a whole fleet. The command doesn't use this module.
//
// A World has one real Replica for each machine, in a fleet of any size. It starts empty, and only
// changes by the real `apply` and `receive`, so its claims hold after any series of those. A sync
// is three receives, and one that's cut off is fewer. No replica is ever restored or made again.
part proofs/counts

import ./changes { Change }
import ./fleet { Fleet }
import ./piles { Line }
import ./replica { Replica }
import ./versions { Version }

pub type World {
  pub readonly replicas: List<Replica>,
  // The pile that the claims follow. It can have any name, so they hold of every pile.
  pub readonly pile: Line,
  // Every version of that pile that a driver has ever written, markers too.
  pub readonly written: List<Version>,
}
  claim is_fleet(@replicas)

  // What one machine believes of another is true.
  claim every first in @replicas {
    every second in @replicas { is_right_about(first, second) }
  }

  claim every replica in @replicas { orders(replica, @written) }
  claim has_distinct_vectors(@written)

pub fn World.new(fleet: Fleet, take pile: Line) -> World {
  replicas = List.filled_by(fleet.names.size, machine => Replica.new(fleet, machine))
  World { replicas, pile, written: [] }
}

// A driver changes any pile.
pub fn World.change(edit self, machine: Size, name: Line, change: Change) {
  require machine < @replicas.size

  var replica = copy @replicas[machine]
  replica.apply(name, change)
  version = written_by(replica, name)
  proof change_keeps_counts(@replicas, @written, machine, replica, version)

  if name == @pile { @written.push(version) }
  @replicas[machine] = replica
}

// Returns the version that was just written. A machine that's alone drops a marker at once.
fn written_by(replica: Replica, name: Str) -> Version {
  replica.versions_of(name).first()
    else Version { author: replica.machine, vector: replica.seen(), content: :deleted }
}

// One machine's replica reaches another.
pub fn World.send(edit self, from: Size, to: Size) {
  require from < @replicas.size and to < @replicas.size and from != to

  claim succeeds

  var replica = copy @replicas[to]
  proof never_forked(@replicas, from, to)
  replica.receive(@replicas[from])
  proof send_keeps_counts(@replicas, @written, from, to, replica)

  @replicas[to] = replica
}

spec fn has_seen(replica: Replica, version: Version) -> Bool {
  replica.seen_by[replica.machine].covers(version.vector)
}
