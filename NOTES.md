# Notes

## Open questions about the spec
- **Who knew of a pile that an earlier release added?** Its files don't say which edit the add was.
  We go by the pile's first versions that are still known, so a driver who only had an older one
  counts as not knowing of it. That can show a deletion in a conflict that the rule wouldn't. Two
  piles that only earlier releases have changed never get such a conflict, so that their rows stay
  the same.

## Rules that must always hold
1. An edit that the command has confirmed is never lost, whenever the machine is killed or loses
   power.
2. If two drivers change one pile independently, even if one of them deletes it, both changes stay
   visible as a conflict until someone resolves it. The only exception is loads on the same entry,
   which add up. If a restore or a copy let the marker go too soon, rule 8 applies.
3. A deleted pile never comes back from an old copy, however long a machine was away.
4. A deletion's marker stays until every machine is known to have seen it, and for as long as it's
   part of a conflict. Then it goes.
5. A sync that's cut off at any point harms neither replica, and running it again finishes it.
6. Machines that have seen the same edits and loads list the same rows, in whatever order they
   synced, and whichever markers they have dropped.
7. A damaged file is reported. It's never shown as piles, passed on or written over.
8. No sync puts back a pile that a machine had as deleted, by an edit made without knowing of that
   deletion, unless it shows a conflict or gives the warning. The warning comes before either
   replica is changed. If the pile was deleted twice, knowing of one of the deletions is enough.
9. A fleet in which no replica was ever restored, copied or made again never gets the warning.
10. The warning costs no edit: both replicas end up just as they would without it. A sync goes
    through even if its warning can't be written.
11. Every confirmed load that has reached a machine counts exactly once there, however syncs are
    ordered, repeated or cut off, until an entry or deletion made knowing of it replaces it.
    This has one limit. If a restored replica's first edit exactly repeats the load that it lost,
    the two are one load, even if it was a second trip. Loads have no random tag.
12. A load is never silently applied to another entry, or lost to a change that didn't know of it.
13. Sums are exact, however large, and no sum makes a sync fail.
14. A kill or a cut-off sync never leaves half of a rename, and a refused rename changes nothing.
15. A rename changes no location, species or volume. It's the same pile, so all of these rules
    follow it to its new name.
16. A deletion, load, edit or rename never becomes a version of another pile than the one that it
    was made on.
17. Two live piles with one name are always listed as a conflict.

## Other rules
- A pile is known by the name that its driver gives it, exactly as it's spelled. Names that only
  look alike are different names.
- Each `add` makes a pile of its own, and leaves any marker of that name alone. So `status` and
  `show` can give several markers for one name. Different piles conflict only while they go by one
  name.
- A deleted pile conflicts with a live pile of its name exactly when no change to either, its `add`
  included, was made knowing of the other pile, under any name. Like any marker in a conflict, its
  markers are then rows of `list`, and not lines of `status`.
- A deleted pile's name can be used again at once, and so can a renamed pile's old one.
- An *entry* is an `add`, `edit`, `rename` or `resolve` that gives a pile values. It starts with no
  loads. A *load* is a `stack` or a `haul` of more than zero, on the entry that its replica then
  holds.
- A load is its machine's next edit, and the rules for kills, markers, restores and the warning hold
  for it too. It's refused if the pile is missing or deleted, but never for its size.
- Two independent deletions agree. Two independent entries conflict, even if their values are equal,
  or they change different fields. A load conflicts with an independent entry or deletion, and with
  an independent load on another entry, even one with equal values.
- Independent loads on one entry form one version. Its *latest* loads are those that no later change
  to the pile knew of, and its name is theirs, by machine, as in `fwd:2,truck:1`. `--keep` and
  `--drop` need the whole name, in that order. Rows go in order of their first machine.
- A version's volume is its entry's, plus what was stacked, less what was hauled. That counts its
  latest loads, and the loads on that entry that they knew of. So in a conflict, a load can be part
  of both sides' volumes.
- A pile that's below zero is `overdrawn`, unless it's `conflict`, and is otherwise like one that's
  `ok`. A pile at zero is `ok`.
- Without `--volume`, an `edit` or a `resolve` carries the sum over. It's refused if `--volume`
  wouldn't accept that sum. The same goes for every `rename`.
- A pile that has a conflict can't be edited, renamed, deleted or given a load until it's resolved.
- A rename is refused if the pile is missing or deleted, or if the new name is in use, even by that
  pile. If both names are at fault, the message gives the old one.
- A rename is one edit. Like any entry, it conflicts with an independent edit, load, deletion or
  rename of that pile, and not with a change to a new pile that has taken the old name.
- If a pile's versions have different names, it goes by that of the one that was renamed most often,
  or of those, by the first name in order. Its other names are free. A marker or a warning gives the
  name that the pile goes by.
- A resolution gives the pile the kept version's name, unless another pile has that name. One that
  keeps a deletion leaves the pile the name that it was listed under.
- If a sync leaves several piles with one name, they're listed and counted as one conflict.
  Resolving it deletes all but the kept version's pile, with one edit for each pile, even one that
  was already deleted.
- A resolution is an edit like any other, so two independent ones can conflict in turn.
- An edit counts even if it repeats the pile's values.
- A marker that's part of a conflict stays until that's resolved, even if everyone has seen it.
- A version's vector counts each machine's edits of all piles, and not just of that one.
- A new name, location or species is one line, with no space of any kind at either end. One that's
  already saved with a no-break space there still works. A machine's name is one word, with no
  comma. A volume that's entered is zero or more, with up to three decimal places. One that's too
  large and also has too many places is refused as too large.
- The fleet is fixed when its replicas are made, and markers wait for a machine that has left.
- A fleet is known only by its machines' names. Replicas sync only if their fleets have the same
  names, and they belong to different machines.
- FAT and exFAT needn't be safe, and the program doesn't check the disk.
- A command that changes a replica waits for as long as another one is changing it. If the two run
  on different machines, that relies on nobody removing the file `lock` meanwhile.
- If a directory is moved while a command runs, the command finishes in the moved directory.
- A replica's directory can be a symbolic link, but the two files in it can't.
- A replica may be restored or made again. A sync that would mix two edits with one number is
  refused.
- If a restored replica is used before it has caught up, a marker can go too soon. An edit against
  that deletion is still kept. It shows as a conflict wherever a remaining copy of the marker
  reaches it. Until then it's an ordinary pile, and editing it there replaces the deletion too.
- If a load puts a deleted pile back in that way, it brings its entry and the loads that it counted.
  Other loads that the deletion replaced stay replaced.
- A sync warns when it brings either replica a pile of which that replica had no record, not even a
  marker, with values that a machine wrote without having seen everything that this replica, before
  the sync, knew it to have seen. It warns of nothing else, and a refused sync warns of nothing.
- That includes a pile that arrives as a conflict, and a restored replica's own earlier edit. Of a
  version's loads, it goes by each of the latest.
- There's one warning for each such pile and machine, in order of pile and then of machine,
  whichever side starts the sync.
- An earlier release can't read any file that this one has saved, and says so. Adds that it took
  for one pile stay one.
- If a restored replica repeats an `add` that an earlier release had made, that's a different edit
  with the same number, so the sync is refused.
