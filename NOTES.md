# Notes
There are no open questions about the spec. README.md explains the words that are used here.

## Rules that must always hold
Comments in the code cite these by number.

1. An edit that the command has confirmed is never lost, whenever the machine is killed or loses
   power. No change, such as a rename, is ever left half made, and a refused one changes nothing.
2. If two drivers change one pile independently, even if one of them deletes it, both changes stay
   visible as a conflict until someone resolves it. The only exceptions are two deletions, which
   agree, and loads on the same entry, which add up. If a restore or a copy let the marker go too
   soon, rule 8 applies.
3. A deleted pile never comes back from an old copy, however long a machine was away.
4. A deletion's marker stays until every machine is known to have seen it, and for as long as it's
   part of a conflict. Then it goes.
5. A sync that's cut off at any point harms neither replica, and running it again finishes it.
6. Machines that have seen the same edits and loads list the same rows, in whatever order they
   synced, and whichever markers they have dropped.
7. A damaged file is reported. It's never shown as piles, passed on or written over.
8. No sync puts back a pile that a machine had as deleted, by an edit made without knowing of that
   deletion, unless it shows a conflict or gives the warning. If the pile was deleted twice, knowing
   of one of the deletions is enough.
   - A sync warns exactly when it brings either replica a pile of which that replica had no record,
     not even a marker, with values that a machine wrote without having seen everything that this
     replica, before the sync, knew it to have seen. That includes a pile that arrives as a
     conflict, and a restored replica's own earlier edit. Of a version's loads, it goes by each of
     the latest.
   - So a fleet in which no replica was ever restored, copied or made again never gets the warning.
     Nor does a sync that's refused.
   - There's one warning for each such pile and machine, in order of pile and then of machine,
     whichever side starts the sync. They come before either replica is changed.
   - The warning costs no edit: both replicas end up just as they would without it. A sync goes
     through even if its warning can't be written.
9. Every confirmed load that has reached a machine counts exactly once there, on the entry that it
   was made on, until an entry or a deletion made knowing of it replaces it. That's so however syncs
   are ordered, repeated or cut off. There's one limit, since loads have no random tag. For as long
   as a restored replica's edits exactly repeat the ones that it lost, each repeated load counts as
   the lost one, even if it was another trip. So a restore can swallow a whole run of loads.
10. Sums are exact, however large, and no sum makes a sync fail.
11. A deletion, load, edit or rename never becomes a version of another pile than the one that it
    was made on. A rename changes no location, species or volume, and all of these rules follow the
    pile to its new name.
12. Two live piles with one name are always listed as a conflict.

## Other rules
### Changes and conflicts
- Every change is its machine's next edit, even a load, a resolution or one that repeats the pile's
  values. So two independent resolutions can conflict in turn.
- A pile that's missing or deleted can't be edited, renamed, deleted or given a load. Nor can one
  that has a conflict, until it's resolved.
- Two independent entries conflict, even if their values are equal, or they change different fields.
  So do independent loads on two entries, even entries with equal values.
- A conflict's rows go in order of their first machine. Its markers are rows of `list`, and not
  lines of `status`.

### Loads
- A version's *latest* loads are those that no later change to the pile knew of. Its name is theirs,
  in order of machine, and `--keep` and `--drop` need that order.
- A version's volume counts its latest loads, and the loads on that entry that they knew of. So in a
  conflict, a load can be part of both sides' volumes.
- A pile at zero is `ok`. One that's below zero is `overdrawn`, unless it's `conflict`, and is
  otherwise like one that's `ok`.

### Names
- A rename is refused if the new name is in use, even by that pile. If both names are at fault, the
  message gives the old one.
- If a pile's versions have different names, it goes by that of the one that was renamed most often,
  or of those, by the first name in order. Its other names are free. A marker or a warning gives the
  name that the pile goes by.
- A deleted pile's name can be used again at once. So `status` and `show` can give several markers
  for one name.
- Piles that share a name count as one conflict. Resolving it makes one edit for each pile, even one
  that was already deleted.
- Whether a deleted pile conflicts with a live one goes by knowing of the other pile under any name.
- An earlier release's files don't say which edit added a pile. For a pile that it added, the first
  versions that are still known stand in for the add, so a driver who only had an older one counts
  as not knowing of it. Between two piles that only earlier releases have changed, a deletion is
  never a conflict.

### What can be entered
- A new name, location or species is one line, with no space of any kind at either end. One that's
  already saved with a no-break space there still works.
- A machine's name is one word, with no comma.
- A volume is zero or more, and a load's is above zero. One that's too large and also has too many
  places is refused as too large.

### Fleets and directories
- The fleet is fixed when its replicas are made, and markers wait for a machine that has left.
- Replicas sync only if their fleets have the same names, and they belong to different machines.
- A command that changes a replica waits for as long as another one is changing it. If the two run
  on different machines, that relies on nobody removing the file `lock` meanwhile.
- If a directory is moved while a command runs, the command finishes in the moved directory.
- A replica's directory can be a symbolic link, but the two files in it can't.

### Restores
- An edit against a deletion whose marker went too soon shows as a conflict wherever a remaining
  copy of the marker reaches it. Until then it's an ordinary pile, and editing it there replaces the
  deletion too.
- If a load puts a deleted pile back in that way, it brings its entry and the loads that it counted.
  Other loads that the deletion replaced stay replaced.
- If a restored replica repeats an `add` that an earlier release had made, that's a different edit
  with the same number, so the sync is refused.
