// Why the replicas' counts of edits stay true.
part of world

spec fn is_fleet(replicas: [Replica]) -> Bool {
  every machine, replica in replicas {
    replica.machine == machine
      and replica.fleet == replicas[0].fleet
      and replica.seen_by.size == replicas.size
  }
}

// `subject` has seen all that `replica` thinks it has, and has made every edit that it's credited
// with.
spec fn is_right_about(replica: Replica, subject: Replica) -> Bool {
  machine = subject.machine
  replica.seen_by.size == subject.seen_by.size
    and subject.seen_by[machine].covers(replica.seen_by[machine])
    and replica.history.by_machine[machine].is_prefix_of(subject.history.by_machine[machine])
}

// The version was made elsewhere, after all that this replica has heard of its author.
spec fn is_still_to_come(replica: Replica, version: Version) -> Bool {
  author = version.author
  author < replica.seen_by.size
    and author != replica.machine
    and version.vector.covers(replica.seen_by[author])
    and version.vector.counts[author] > replica.seen_by[replica.machine].counts[author]
}

spec fn orders(replica: Replica, written: [Version]) -> Bool {
  every version in written {
    version.author < replica.seen_by.size
      and (has_seen(replica, version) or is_still_to_come(replica, version))
  }
}

spec fn has_distinct_vectors(written: [Version]) -> Bool {
  every first in written {
    every second in written {
      first == second
        or not (first.vector.covers(second.vector) and second.vector.covers(first.vector))
    }
  }
}

// `now` counts one more edit of its own than `was`, and is the same in its other counts.
spec fn counts_one_more(now: Replica, was: Replica) -> Bool {
  now.fleet == was.fleet
    and now.machine == was.machine
    and now.history.extends(was.history)
    and (every machine, seen in now.seen_by {
      machine == now.machine or seen == was.seen_by[machine]
    })
    and every machine, count in now.seen_by[now.machine].counts {
      count == was.seen_by[was.machine].counts[machine] + if machine == now.machine { 1 } else { 0 }
    }
}

// `now` has the larger of each count of `was` and `sender`.
spec fn counts_both(now: Replica, was: Replica, sender: Replica) -> Bool {
  now.fleet == was.fleet
    and now.fleet == sender.fleet
    and now.machine == was.machine
    and now.history.extends(was.history)
    and now.history.extends(sender.history)
    and every machine, seen in now.seen_by {
      theirs = sender.seen_by[if machine == now.machine { sender.machine } else { machine }]
      every at, count in seen.counts {
        count == max(was.seen_by[machine].counts[at], theirs.counts[at])
      }
    }
}

proof fn never_forked(replicas: [Replica], from: Size, to: Size) {
  require from < replicas.size and to < replicas.size and is_fleet(replicas)
  require every first in replicas {
    every second in replicas { is_right_about(first, second) }
  }

  claim every machine in 0..replicas.size {
    replicas[to].history.agrees_with(replicas[from].history, machine)
  }
}

proof fn change_keeps_counts(
  replicas: [Replica],
  written: [Version],
  machine: Size,
  now: Replica,
  made: Version,
) {
  require machine < replicas.size and is_fleet(replicas)
  require every first in replicas {
    every second in replicas { is_right_about(first, second) }
  }

  require every replica in replicas { orders(replica, written) }
  require has_distinct_vectors(written)
  require counts_one_more(now, replicas[machine])
  require made.author == machine and made.vector == now.seen_by[machine]

  claim every other in replicas {
    if other.machine != machine {
      is_right_about(now, other) and is_right_about(other, now) and is_still_to_come(other, made)
    }
  }

  claim orders(now, written) and orders(now, written + [made])
  claim has_distinct_vectors(written + [made])
  claim every version in written { not version.vector.covers(made.vector) }

  prove every version in written { not version.vector.covers(made.vector) } by {
    spec author = replicas[version.author]
    prove has_seen(author, version) and is_right_about(author, replicas[machine])
  }
}

proof fn send_keeps_counts(
  replicas: [Replica],
  written: [Version],
  from: Size,
  to: Size,
  now: Replica,
) {
  require from < replicas.size and to < replicas.size and is_fleet(replicas)
  require every first in replicas {
    every second in replicas { is_right_about(first, second) }
  }

  require every replica in replicas { orders(replica, written) }
  require counts_both(now, replicas[to], replicas[from])

  claim every other in replicas {
    if other.machine != to { is_right_about(now, other) and is_right_about(other, now) }
  } by {
    prove is_right_about(replicas[to], other) and is_right_about(replicas[from], other)
    prove is_right_about(other, replicas[to])
  }

  claim orders(now, written)
}
