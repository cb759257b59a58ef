// Records this machine's own edits.
part of replica

// Returns a key that no other pile has ever had, whatever its name.
pub fn Replica.new_key(self) -> PileKey {
  // No other machine will choose this edit's label, and no driver can enter the space at its end.
  id = EditId(@machine, @seen().advanced(@machine))
  var key = PileKey("{id.label(@fleet)}\u{a0}")
  while @piles.has(key) { key = PileKey("{key}\u{a0}") }
  key
}

// Gives the pile this content in place of all of its versions, as this machine's next edit. It
// keeps its name unless `name` is given. Whether a driver may do that is for `names.apply` to say.
pub fn Replica.write(edit self, key: PileKey, take content: Content, name: Line? = none) {
  proved require can_replace(content, @versions_of(key))

  claim every other: PileKey { other == key or @piles.get(other) == (old @piles).get(other) }
  claim every other: PileKey {
    other == key or @origins.get(other) == (old @origins).get(other)
  }

  // It counts as one edit, and tells this replica nothing about the other machines.
  claim @seen() == (old self).seen().advanced(@machine)
  claim every machine, seen in @seen_by { machine == @machine or seen == (old @seen_by)[machine] }

  // The new version is this machine's, holds what was given, and descends from all it replaces.
  claim match @versions_of(key) {
    [written] => written.author == @machine
      and written.content == old content
      and written.name(key) == (name else (old self).name_of(key))
      and written.vector == @seen()
      and @history.by_machine[@machine].last() == checksum(key, written)
      and every replaced in (old self).versions_of(key) { written.descends_from(replaced) }
    [] => @fleet.names.size == 1 and old content is :deleted
    else => false
  }

  // It's made knowing of every pile here, so it leaves no deletion in conflict with this one.
  claim every other: PileKey { not @disputes(key, other) and not @disputes(other, key) }

  naming = next_naming(key, @versions_of(key), name)
  version = Version { author: @machine, vector: @seen().advanced(@machine), content, naming }

  // Without this step, the prover is slow to find that the other piles' versions are still counted.
  prove every _, held in @piles {
    every other in held { version.vector.covers(other.vector) }
  }

  @seen_by[@machine] = version.vector
  @history.record(key, version)
  if not @origins.has(key) {
    @origins[key] = if @piles.get(key) is some(held) {
      earliest_edits(held)
    } else {
      earliest_edits([version])
    }
  }

  @piles[key] = [version]

  // A machine that's alone in its fleet has nobody to wait for.
  prove if @fleet.names.size > 1 {
    not @seen_by[if @machine == 0 { 1 } else { 0 }].covers(@seen())
  }

  if can_forget(@piles[key], @seen_by) {
    @piles.swap_remove(key)
    @origins.swap_remove(key)
  }
}
