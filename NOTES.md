# Notes

## Open questions about the spec
- **If a pile was deleted twice, is it enough for an edit to know of one deletion?** We say yes,
  where the other's marker has gone. Say the crane deletes R12, and the marker goes. A restored
  truck deletes it too, and that marker reaches the crane from a copy, or by a sync that's cut off.
  If the truck then adds R12, it's back with no conflict or warning, though the truck never knew of
  the crane's deletion. Read strictly, rule 8 forbids that. But a replica that has a marker isn't to
  be warned, and this driver did know that the pile was deleted. The alternative is to warn there.
- **Should a sync stop if its warning can't be written?** We say no, since a warning mustn't change
  the exit code or what's saved. So it's lost if standard error is closed, or goes to a full disk.

## Rules that must always hold
1. An edit that the command has confirmed is never lost, whenever the machine is killed or loses
   power.
2. If two drivers change one pile independently, even if one of them deletes it, both changes stay
   visible as a conflict until someone resolves it. If a restore or a copy let the marker go too
   soon, rule 8 applies.
3. A deleted pile never comes back from an old copy, however long a machine was away.
4. A deletion's marker stays until every machine is known to have seen it, and then it goes.
5. A sync that's cut off at any point harms neither replica, and running it again finishes it.
6. Machines that have seen the same edits show the same piles, in whatever order they synced.
7. A damaged file is reported. It's never shown as piles, passed on or written over.
8. No sync puts back a pile that a machine had as deleted, by an edit made without knowing of that
   deletion, unless it shows a conflict or gives the warning. The warning comes before either
   replica is changed.
9. A fleet in which no replica was ever restored, copied or made again never gets the warning.
10. The warning costs no edit: both replicas end up just as they would without it.

## Other rules
- A pile is known by the name that its driver gives it, exactly as it's spelled. If two machines add
  the same name independently, that's a conflict. Names that only look alike are different piles.
- A deleted pile's name can be used again at once.
- Two independent deletions agree. Two independent edits conflict, even if their values are equal,
  or they change different fields.
- A pile that has a conflict can't be edited or deleted until it's resolved.
- A resolution is an edit like any other, so two independent ones can conflict in turn.
- An edit counts even if it repeats the pile's values.
- A marker that's part of a conflict stays until that's resolved, even if everyone has seen it.
- A version's vector counts each machine's edits of all piles, and not just of that one.
- A new name, location or species is one line, with no space of any kind at either end. One that's
  already saved with a no-break space there still works. A machine's name is one word, with no
  comma. A volume is zero or more, with up to three decimal places.
- The fleet is fixed when its replicas are made, and markers wait for a machine that has left.
- A fleet is known only by its machines' names. Replicas sync only if their fleets have the same
  names, and they belong to different machines.
- FAT and exFAT needn't be safe, and the program doesn't check the disk.
- A command that changes a replica waits for as long as another one is changing it. If the two run
  on different machines, that relies on nobody removing the file `lock` meanwhile.
- If a directory is moved while a command runs, the command finishes in the moved directory.
- A replica's directory can be a symbolic link, but the two files in it can't.
- A replica may be restored or made again. A sync that would mix two edits with one number is
  refused.
- If a restored replica is used before it has caught up, a marker can go too soon. An edit against
  that deletion is still kept. It shows as a conflict wherever a remaining copy of the marker
  reaches it. Until then it's an ordinary pile, and editing it there replaces the deletion too.
- A sync warns when it brings either replica a pile of which that replica had no record, not even a
  marker, with values that a machine wrote without having seen everything that this replica, before
  the sync, knew it to have seen. It warns of nothing else, and a refused sync warns of nothing.
- That includes a pile that arrives as a conflict, and a restored replica's own earlier edit.
- There's one warning for each such pile and machine, in order of pile and then of machine,
  whichever side starts the sync.
