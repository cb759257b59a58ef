// The text that the commands print.
import unicode
import ./changes { Change }
import ./loads { Movement, Tally, volume_text }
import ./replica { Mismatch, Replica, Warning }
import ./version_vector { Vector }
import ./versions { Version, branches, is_conflict, is_deleted, tally_of }

// Confirms a change, after which the pile has the versions `held`.
pub fn confirmation(name: Str, change: Change, held: [Version]) -> Text {
  match change {
    :add(_) => "added {name}\n"
    :update(_) => "edited {name}\n"
    :delete => "deleted {name}\n"
    :resolve(_) => "resolved {name}\n"
    :load(movement) => {
      tally = tally_of(held) else panic("a load leaves a pile with values")
      direction = if movement is :stacked(_) { "on" } else { "from" }
      "{movement_text(movement)} {direction} {name}, now {volume_text(tally.liters())}\n"
    }
  }
}

fn movement_text(movement: Movement) -> Text {
  match movement {
    :stacked(volume) => "stacked {volume_text(volume.units)}"
    :hauled(volume) => "hauled {volume_text(volume.units)}"
  }
}

// Lists each pile that isn't deleted, with a row for each of its branches.
pub fn pile_list(replica: Replica) -> Text {
  pile_table(replica, names_where(replica, held => not is_deleted(held)))
}

pub fn conflict_list(replica: Replica) -> Text {
  pile_table(replica, names_where(replica, is_conflict))
}

// Prints every version of the pile, markers too, with its version vector and its loads.
pub fn pile_details(replica: Replica, name: Str) -> Text {
  var text = pile_table(replica, [name]) + "\n"
  for branch in branches(replica.versions_of(name)) {
    for part in branch {
      text.add("{replica.label(part)} has the vector {vector_text(replica, part.vector)}\n")
    }

    if tally_of(branch) is some(tally) and not tally.loads.is_empty() {
      text.add(tally_lines(replica, tally))
    }
  }

  text
}

fn tally_lines(replica: Replica, tally: Tally) -> Text {
  entry = tally.entry
  label = replica.edit_label(entry.author, entry.vector.counts[entry.author])
  var text = "{label} set the volume to {volume_text(entry.pile.volume.units)}\n"
  for load in tally.loads {
    text.add("{replica.edit_label(load.machine, load.number)} {movement_text(load.movement)}\n")
  }

  text
}

// Says what each machine is known to have seen, and whom each deletion's marker is waiting for.
pub fn status(replica: Replica) -> Text {
  live = replica.piles.count((_, held) => not is_deleted(held)).with_noun("pile", "piles")
  var text = "replica of {replica.machine_name()}: {live}, {conflict_count(replica)}\n"
  for machine, seen in replica.seen_by {
    text.add("{replica.fleet.names[machine]} is known to have seen {vector_text(replica, seen)}\n")
  }

  for name in names_where(replica, is_deleted) {
    awaited = machines_unaware_of(replica, replica.versions_of(name)).join(", ")
    text.add("the marker for {name} is waiting for {awaited}\n")
  }

  text
}

fn machines_unaware_of(replica: Replica, markers: [Version]) -> List<Text> {
  var names = List<Text>()
  for machine, seen in replica.seen_by {
    if markers.any(marker => not seen.covers(marker.vector)) {
      names.push(replica.fleet.names[machine])
    }
  }

  names
}

fn vector_text(replica: Replica, vector: Vector) -> Text {
  names = replica.fleet.names
  List.filled_by(names.size, machine => "{names[machine]}={vector.counts[machine]}").join(" ")
}

fn conflict_count(replica: Replica) -> Text {
  replica.piles.count((_, held) => is_conflict(held)).with_noun("conflict", "conflicts")
}

pub fn sync_summary(ours: Replica, theirs: Replica) -> Text {
  "synced with {theirs.machine_name()}: {conflict_count(ours)}\n"
}

pub fn warning_text(warning: Warning) -> Text {
  "{warning.pile} may have been deleted: it was changed on {warning.machine_name}, "
    + "whose replica was restored, copied or made again"
}

pub fn reason(mismatch: Mismatch) -> Text {
  match mismatch {
    :other_fleet => "the replicas belong to different fleets"
    :same_machine => "both replicas belong to the same machine"
    :forked(machine) => "they disagree about the edits of {machine}, whose replica was restored, "
      + "copied or made again"
  }
}

fn names_where(replica: Replica, is_wanted: fn([Version]) -> Bool) -> List<Text> {
  var names = List<Text>()
  for name, held in replica.piles {
    if is_wanted(held) { names.push(name) }
  }

  names.sort()
  names
}

fn pile_table(replica: Replica, names: [Text]) -> Text {
  if names.is_empty() { return "" }

  var rows: List<List<Text>> = [["PILE", "STATE", "VERSION", "VOLUME", "SPECIES", "LOCATION"]]
  for name in names {
    held = replica.versions_of(name)
    for branch in branches(held) {
      tally = tally_of(branch)
      rows.push([name, state(held, tally), replica.branch_name(branch)] + content_cells(tally))
    }
  }

  unicode.format_table(rows, [:left, :left, :left, :right])
}

fn state(held: [Version], values: Tally?) -> Text {
  if is_conflict(held) { return "conflict" }
  tally = values else return "deleted"
  if tally.liters() < 0 { "overdrawn" } else { "ok" }
}

fn content_cells(values: Tally?) -> List<Text> {
  tally = values else return ["-", "-", "(deleted)"]
  [volume_text(tally.liters()), tally.entry.pile.species, tally.entry.pile.location]
}
