// The text that the commands print.
import unicode
import ./changes { Change }
import ./listing { Listing, Record, conflicts_among }
import ./loads { Movement, Tally, volume_text }
import ./piles { Line, PileKey }
import ./replica { Mismatch, Replica }
import ./version_vector { Vector }
import ./versions { Branch, Version, branch_label, branches, is_deleted, pile_name, tally_of }
import ./warnings { Warning }

// Confirms a change to the pile `name`, which now has the versions `held` under `key`.
pub fn confirmation(name: Str, change: Change, key: PileKey, held: [Version]) -> Text {
  match change {
    :add(_) => "added {name}\n"
    :update(_) => "edited {name}\n"
    :rename(new_name) => "renamed {name} to {new_name}\n"
    :delete => "deleted {name}\n"
    :resolve(_) if is_deleted(held) or pile_name(key, held) == name => "resolved {name}\n"
    :resolve(_) => "resolved {name}, now named {pile_name(key, held)}\n"
    :load(movement) => {
      tally = tally_of(held) else panic("a load leaves a pile with values")
      direction = if movement is :stacked(_) { "on" } else { "from" }
      "{movement_text(movement)} {direction} {name}, now {volume_text(tally.liters())}\n"
    }
  }
}

fn movement_text(movement: Movement) -> Text {
  match movement {
    :stacked(volume) => "stacked {volume_text(volume.units)}"
    :hauled(volume) => "hauled {volume_text(volume.units)}"
  }
}

// Lists each pile that's live or in a conflict, with a row for each of its branches.
pub fn pile_list(replica: Replica) -> Text {
  piles = Listing(replica).listed()
  pile_table(replica, piles, conflicts_among(piles))
}

pub fn conflict_list(replica: Replica) -> Text {
  listing = Listing(replica)
  conflicts = listing.conflicts()
  pile_table(replica, listing.listed().filter(pile => conflicts.has(pile.name)), conflicts)
}

// Prints every version of the piles, markers too, with its version vector and its loads.
pub fn pile_details(replica: Replica, piles: [Record]) -> Text {
  var text = pile_table(replica, piles, conflicts_among(piles)) + "\n"
  for (_, branch) in branches_of(piles) {
    for part in branch {
      label = part.id().label(replica.fleet)
      text.add("{label} has the vector {vector_text(replica, part.vector)}\n")
    }

    if tally_of(branch) is some(tally) and not tally.loads.is_empty() {
      text.add(tally_lines(replica, tally))
    }
  }

  text
}

fn tally_lines(replica: Replica, tally: Tally) -> Text {
  entry = tally.entry
  label = entry.id().label(replica.fleet)
  var text = "{label} set the volume to {volume_text(entry.pile.volume.units)}\n"
  for load in tally.loads {
    text.add("{load.id().label(replica.fleet)} {movement_text(load.movement)}\n")
  }

  text
}

// Says what each machine is known to have seen, and whom each deletion's marker is waiting for.
pub fn status(replica: Replica) -> Text {
  listing = Listing(replica)
  live = Set.of(listing.listed().map(pile => pile.name)).size.with_noun("pile", "piles")
  var text = "replica of {replica.machine_name()}: {live}, {conflict_count(listing)}\n"
  for machine, seen in replica.seen_by {
    text.add("{replica.fleet.names[machine]} is known to have seen {vector_text(replica, seen)}\n")
  }

  for pile in listing.unlisted().sorted_by(each => (each.name, Str(each.key))) {
    awaited = machines_unaware_of(replica, pile.held).join(", ")
    text.add("the marker for {pile.name} is waiting for {awaited}\n")
  }

  text
}

fn machines_unaware_of(replica: Replica, markers: [Version]) -> List<Text> {
  var unaware = List<Text>()
  for machine, seen in replica.seen_by {
    if markers.any(marker => not seen.covers(marker.vector)) {
      unaware.push(replica.fleet.names[machine])
    }
  }

  unaware
}

fn vector_text(replica: Replica, vector: Vector) -> Text {
  fleet = replica.fleet.names
  List.filled_by(fleet.size, machine => "{fleet[machine]}={vector.counts[machine]}").join(" ")
}

fn conflict_count(listing: Listing) -> Text {
  listing.conflicts().size.with_noun("conflict", "conflicts")
}

pub fn sync_summary(ours: Replica, theirs: Replica) -> Text {
  "synced with {theirs.machine_name()}: {conflict_count(Listing(ours))}\n"
}

pub fn warning_text(warning: Warning) -> Text {
  "{warning.name} may have been deleted: it was changed on {warning.suspect.machine_name}, "
    + "whose replica was restored, copied or made again"
}

pub fn reason(mismatch: Mismatch) -> Text {
  match mismatch {
    :other_fleet => "the replicas belong to different fleets"
    :same_machine => "both replicas belong to the same machine"
    :forked(machine) => "they disagree about the edits of {machine}, whose replica was restored, "
      + "copied or made again"
  }
}

// Returns the branches of the piles that have one name, in order of their first edit.
fn branches_of(namesakes: [Record]) -> List<(Record, Branch)> {
  var found = List<(Record, Branch)>()
  for pile in namesakes {
    for branch in take branches(pile.held) { found.push((pile, branch)) }
  }

  found.sort_by(((_, branch)) => branch[0].id())
  found
}

fn pile_table(replica: Replica, piles: [Record], conflicts: Set<Str>) -> Text {
  if piles.is_empty() { return "" }

  var rows: List<List<Text>> = [["PILE", "STATE", "VERSION", "VOLUME", "SPECIES", "LOCATION"]]
  sorted = piles.sorted_by(pile => pile.name)
  for namesakes in sorted.chunks_by(pile => pile.name) {
    has_conflict = conflicts.has(namesakes[0].name)
    for (pile, branch) in branches_of(namesakes) {
      rows.push(row(replica, pile, branch, has_conflict))
    }
  }

  unicode.format_table(rows, [:left, :left, :left, :right])
}

fn row(replica: Replica, pile: Record, branch: Branch, has_conflict: Bool) -> List<Text> {
  values = tally_of(branch)
  state = if has_conflict { "conflict" } else { settled_state(values) }
  label = branch_label(branch, replica.fleet)
  tally = values else return [pile.name, state, label, "-", "-", "(deleted)"]
  location = "{tally.entry.pile.location}{name_note(pile, branch)}"
  [pile.name, state, label, volume_text(tally.liters()), tally.entry.pile.species, location]
}

fn settled_state(values: Tally?) -> Str {
  tally = values else return "deleted"
  if tally.liters() < 0 { "overdrawn" } else { "ok" }
}

// In a conflict, a version may have another name than the one that its pile goes by.
fn name_note(pile: Record, branch: Branch) -> Text {
  own_name = branch[0].name(pile.key)
  if own_name == pile.name { "" } else { " (named {own_name})" }
}
