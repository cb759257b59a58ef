// The text that the commands print.
import unicode
import ./changes { Change }
import ./loads { Movement, Tally, volume_text }
import ./names
import ./piles { Line }
import ./replica { Mismatch, Replica }
import ./version_vector { Vector }
import ./versions {
  Branch, Version, branch_label, branches, is_conflict, is_deleted, pile_name, tally_of,
}
import ./warnings { Warning }

// Confirms a change to the pile `name`, which now has the versions `held` under `key`.
pub fn confirmation(name: Str, change: Change, key: Line, held: [Version]) -> Text {
  match change {
    :add(_) => "added {name}\n"
    :update(_) => "edited {name}\n"
    :rename(new_name) => "renamed {name} to {new_name}\n"
    :delete => "deleted {name}\n"
    :resolve(_) if is_deleted(held) or pile_name(key, held) == name => "resolved {name}\n"
    :resolve(_) => "resolved {name}, now named {pile_name(key, held)}\n"
    :load(movement) => {
      tally = tally_of(held) else panic("a load leaves a pile with values")
      direction = if movement is :stacked(_) { "on" } else { "from" }
      "{movement_text(movement)} {direction} {name}, now {volume_text(tally.liters())}\n"
    }
  }
}

fn movement_text(movement: Movement) -> Text {
  match movement {
    :stacked(volume) => "stacked {volume_text(volume.units)}"
    :hauled(volume) => "hauled {volume_text(volume.units)}"
  }
}

// Lists each pile that's live or in a conflict, with a row for each of its branches.
pub fn pile_list(replica: Replica) -> Text {
  pile_table(replica, piles_where(replica, pile => not pile.is_gone))
}

pub fn conflict_list(replica: Replica) -> Text {
  wanted = names.in_conflict(replica)
  pile_table(replica, piles_where(replica, pile => wanted.has(pile.name) and not pile.is_gone))
}

// Prints every version of the piles, markers too, with its version vector and its loads.
pub fn pile_details(replica: Replica, keys: [Line]) -> Text {
  var piles = List<Listed>()
  disputed = replica.disputed_keys()
  for key in keys { piles.push(Listed(key, replica.versions_of(key), disputed)) }

  var text = pile_table(replica, piles) + "\n"
  for (_, branch) in branches_of(piles) {
    for part in branch {
      label = part.id().label(replica.fleet)
      text.add("{label} has the vector {vector_text(replica, part.vector)}\n")
    }

    if tally_of(branch) is some(tally) and not tally.loads.is_empty() {
      text.add(tally_lines(replica, tally))
    }
  }

  text
}

fn tally_lines(replica: Replica, tally: Tally) -> Text {
  entry = tally.entry
  label = entry.id().label(replica.fleet)
  var text = "{label} set the volume to {volume_text(entry.pile.volume.units)}\n"
  for load in tally.loads {
    text.add("{load.id().label(replica.fleet)} {movement_text(load.movement)}\n")
  }

  text
}

// Says what each machine is known to have seen, and whom each deletion's marker is waiting for.
pub fn status(replica: Replica) -> Text {
  live = names.in_use(replica).size.with_noun("pile", "piles")
  var text = "replica of {replica.machine_name()}: {live}, {conflict_count(replica)}\n"
  for machine, seen in replica.seen_by {
    text.add("{replica.fleet.names[machine]} is known to have seen {vector_text(replica, seen)}\n")
  }

  for pile in piles_where(replica, pile => pile.is_gone) {
    awaited = machines_unaware_of(replica, pile.held).join(", ")
    text.add("the marker for {pile.name} is waiting for {awaited}\n")
  }

  text
}

fn machines_unaware_of(replica: Replica, markers: [Version]) -> List<Text> {
  var unaware = List<Text>()
  for machine, seen in replica.seen_by {
    if markers.any(marker => not seen.covers(marker.vector)) {
      unaware.push(replica.fleet.names[machine])
    }
  }

  unaware
}

fn vector_text(replica: Replica, vector: Vector) -> Text {
  fleet = replica.fleet.names
  List.filled_by(fleet.size, machine => "{fleet[machine]}={vector.counts[machine]}").join(" ")
}

fn conflict_count(replica: Replica) -> Text {
  names.in_conflict(replica).size.with_noun("conflict", "conflicts")
}

pub fn sync_summary(ours: Replica, theirs: Replica) -> Text {
  "synced with {theirs.machine_name()}: {conflict_count(ours)}\n"
}

pub fn warning_text(warning: Warning) -> Text {
  "{warning.name} may have been deleted: it was changed on {warning.suspect.machine_name}, "
    + "whose replica was restored, copied or made again"
}

pub fn reason(mismatch: Mismatch) -> Text {
  match mismatch {
    :other_fleet => "the replicas belong to different fleets"
    :same_machine => "both replicas belong to the same machine"
    :forked(machine) => "they disagree about the edits of {machine}, whose replica was restored, "
      + "copied or made again"
  }
}

// A pile is gone if it's deleted, and conflicts with no other.
data Listed { name: Str, key: read Line, held: [Version], is_gone: Bool }

fn Listed.new(key: Line, held: [Version], disputed: Set<Line>) -> Listed {
  from key, held

  is_gone = is_deleted(held) and not disputed.has(key)
  Listed { name: pile_name(key, held), key, held, is_gone }
}

// Returns the wanted piles, by name and then by key.
fn piles_where(replica: Replica, is_wanted: fn(Listed) -> Bool) -> List<Listed> {
  var piles = List<Listed>()
  disputed = replica.disputed_keys()
  for key, held in replica.piles {
    pile = Listed(key, held, disputed)
    if is_wanted(pile) { piles.push(pile) }
  }

  piles.sort_by(pile => (pile.name, pile.key[..]))
  piles
}

fn by_name(piles: [Listed]) -> List<[Listed]> { piles.chunks_by(pile => pile.name) }

// Returns the branches of the piles that have one name, in order of their first edit's label.
fn branches_of(namesakes: [Listed]) -> List<(Listed, Branch)> {
  var found = List<(Listed, Branch)>()
  for pile in namesakes {
    for branch in take branches(pile.held) { found.push((pile, branch)) }
  }

  found.sort_by(((_, branch)) => branch[0].id())
  found
}

fn pile_table(replica: Replica, piles: [Listed]) -> Text {
  if piles.is_empty() { return "" }

  var rows: List<List<Text>> = [["PILE", "STATE", "VERSION", "VOLUME", "SPECIES", "LOCATION"]]
  for namesakes in by_name(piles) {
    for (pile, branch) in branches_of(namesakes) {
      tally = tally_of(branch)
      cells: List<Text> = [pile.name, state(namesakes, tally), branch_label(branch, replica.fleet)]
      rows.push(cells + content_cells(tally, name_note(pile, branch)))
    }
  }

  unicode.format_table(rows, [:left, :left, :left, :right])
}

fn state(namesakes: [Listed], values: Tally?) -> Text {
  if namesakes.count(pile => not pile.is_gone) > 1 or is_conflict(namesakes[0].held) {
    return "conflict"
  }

  tally = values else return "deleted"
  if tally.liters() < 0 { "overdrawn" } else { "ok" }
}

// In a conflict, a version may have another name than the one that its pile goes by.
fn name_note(pile: Listed, branch: Branch) -> Text {
  own_name = branch[0].name(pile.key)
  if own_name == pile.name { "" } else { " (named {own_name})" }
}

fn content_cells(values: Tally?, note: Str) -> List<Text> {
  tally = values else return ["-", "-", "(deleted)"]
  [volume_text(tally.liters()), tally.entry.pile.species, "{tally.entry.pile.location}{note}"]
}
