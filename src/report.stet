// The text that the commands print.
import unicode
import ./replica { Mismatch, Replica }
import ./versions { Version, is_conflict, is_deleted }

// Lists each pile that isn't deleted, with a row for each of its versions.
pub fn pile_list(replica: Replica) -> Text {
  pile_table(replica, names_where(replica, held => not is_deleted(held)))
}

pub fn conflict_list(replica: Replica) -> Text {
  pile_table(replica, names_where(replica, is_conflict))
}

pub fn sync_summary(ours: Replica, theirs: Replica) -> Text {
  conflicts = ours.piles.count((_, held) => is_conflict(held)).with_noun("conflict", "conflicts")
  "synced with {theirs.machine_name()}: {conflicts}\n"
}

pub fn reason(mismatch: Mismatch) -> Text {
  match mismatch {
    :other_fleet => "the replicas belong to different fleets"
    :same_machine => "both replicas belong to the same machine"
  }
}

fn names_where(replica: Replica, is_wanted: fn([Version]) -> Bool) -> List<Text> {
  var names = List<Text>()
  for name, held in replica.piles {
    if is_wanted(held) { names.push(name) }
  }

  names.sort()
  names
}

fn pile_table(replica: Replica, names: [Text]) -> Text {
  if names.is_empty() { return "" }

  var rows: List<List<Text>> = [["PILE", "STATE", "VERSION", "VOLUME", "SPECIES", "LOCATION"]]
  for name in names {
    held = replica.versions_of(name)
    for version in held.sorted_by(each_version => each_version.author) {
      rows.push([name, state(held), replica.label(version)] + content_cells(version))
    }
  }

  unicode.format_table(rows, [:left, :left, :left, :right])
}

fn state(held: [Version]) -> Text {
  if is_conflict(held) { "conflict" } else if is_deleted(held) { "deleted" } else { "ok" }
}

fn content_cells(version: Version) -> List<Text> {
  match version.content {
    :pile(pile) => [pile.volume.text().without_trailing_zeros(), pile.species, pile.location]
    :deleted => ["-", "-", "(deleted)"]
  }
}
