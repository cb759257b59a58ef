// Records this machine's own edits.
part of replica

// Returns a key that no other pile has ever had, whatever its name.
pub fn Replica.new_key(self) -> Line {
  // No other machine will choose this edit's label, and no driver can enter the space at its end.
  id = EditId(@machine, @seen().advanced(@machine))
  var key: Line = "{id.label(@fleet)}\u{a0}"
  while @piles.has(key) { key = "{key}\u{a0}" }
  key
}

// Makes the change as this machine's next edit. The pile keeps its name unless `name` is given.
pub fn Replica.apply(edit self, key: Line, change: Change, name: Line? = none) {
  claim succeeds == change.is_allowed((old self).versions_of(key))
  claim if fails { identical(self, old self) }
  claim every other: Line { other == key or @piles.get(other) == (old @piles).get(other) }
  claim every other: Line {
    other == key or @origins.get(other) == (old @origins).get(other)
  }

  // It counts as one edit, and tells this replica nothing about the other machines.
  claim if succeeds { @seen() == (old self).seen().advanced(@machine) }
  claim every machine, seen in @seen_by { machine == @machine or seen == (old @seen_by)[machine] }

  // The new version is this machine's, holds what was asked for, and descends from all it replaces.
  claim if succeeds {
    current = (old self).versions_of(key)
    match @versions_of(key) {
      [written] => written.author == @machine
        and change.asks_for(written.content, current)
        and written.name(key) == (name else (old self).name_of(key))
        and written.vector == @seen()
        and @history.by_machine[@machine].last() == checksum(key, written)
        and every replaced in current { written.descends_from(replaced) }
      [] => @fleet.names.size == 1 and change.asks_for(:deleted, current)
      else => false
    }
  }

  // A conflict ends only by a resolution that names each of its versions.
  claim if is_conflict((old self).versions_of(key)) and change is not :discard {
    every version in (old self).versions_of(key) {
      @versions_of(key).has(version)
        or (change is :resolve(choice) and (choice.kept.has(version) or choice.drops(version)))
    }
  }

  // Nothing is deleted unless the driver asks for that.
  claim if succeeds and is_deleted(@versions_of(key)) {
    change is :delete | :discard or (change is :resolve(choice) and is_deleted(choice.kept))
  }

  // It's made knowing of every pile here, so it leaves no deletion in conflict with this one.
  claim every other: Line {
    if succeeds { not @disputes(key, other) and not @disputes(other, key) }
  }

  content = change.applied_to(@versions_of(key))
  naming = next_naming(key, @versions_of(key), name)
  version = Version { author: @machine, vector: @seen().advanced(@machine), content, naming }

  // Without this step, the prover is slow to find that the other piles' versions are still counted.
  prove every _, held in @piles {
    every other in held { version.vector.covers(other.vector) }
  }

  @seen_by[@machine] = version.vector
  @history.record(key, version)
  if not @origins.has(key) {
    @origins[key] = if @piles.get(key) is some(held) {
      earliest_edits(held)
    } else {
      earliest_edits([version])
    }
  }

  @piles[key] = [version]

  // A machine that's alone in its fleet has nobody to wait for.
  prove if @fleet.names.size > 1 {
    not @seen_by[if @machine == 0 { 1 } else { 0 }].covers(@seen())
  }

  if can_forget(@piles[key], @seen_by) {
    @piles.swap_remove(key)
    @origins.swap_remove(key)
  }
}
