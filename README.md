# piles

Keeps a forestry machine's copy, or replica, of the fleet's roadside log piles in a directory, and
syncs it with other machines' directories. Independent changes to one pile stay visible as a
conflict, and deleted piles stay deleted.

Build it with `stet build -o tmp/piles`, and put that on your PATH.

## Using it
Give each machine a replica, with the same list of the fleet. Volumes are in cubic meters.

    piles crane init crane --fleet crane,truck
    piles truck init truck --fleet crane,truck
    piles crane add R12 --location "Mill road km 4" --species pine --volume 50
    piles crane sync truck

The first argument is the replica's directory. A sync goes both ways, and passes on what each side
has had from other machines. If it's cut off, run it again. Here the drivers disagree:

    piles crane edit R12 --volume 62.5
    piles truck delete R12
    piles truck sync crane
    piles truck conflicts

That prints both versions:

    PILE  STATE     VERSION  VOLUME  SPECIES  LOCATION
    R12   conflict  crane:2    62.5  pine     Mill road km 4
    R12   conflict  truck:1       -  -        (deleted)

To settle it, keep one version, with new values if you like, and drop each of the others.

    piles truck resolve R12 --keep crane:2 --drop truck:1 --volume 12.5
    piles truck sync crane
    piles crane list
    piles crane show R12
    piles crane status

`show` gives a pile's version vectors. `status` gives what each machine is known to have seen, and
whom each deletion's marker is waiting for.

Names that only look alike are different piles, and never conflict. That goes for `R12` and `r12`,
and for names that differ in an invisible character, or in how an `å` is encoded.

A fleet is known only by its machines' names. If two crews both have `crane,truck`, a sync between
them can merge their piles for good. So choose names that no other crew has, such as registration
numbers.

A change is confirmed when its command exits with 0. It exits with 1 if it's refused, 2 for a wrong
command line, and 3 for trouble with a file. After a 3 or a kill, the change is whole or absent.

## If a sync warns
A replica that was restored, copied or made again can edit a pile whose deletion it has missed. If
the marker has gone, the sync keeps that edit, so the pile is back. It exits with 0 as usual, but
first prints this on standard error:

    piles: warning: R12 may have been deleted: it was changed on truck, whose replica was restored, copied or made again

**Check the pile, and delete it again if it's gone.** If it has a conflict, resolve that first.
- A pile that really is new can draw the warning, since without the marker the two look the same.
- Later syncs needn't repeat it, and it isn't saved. So act on it even if the sync was then cut off,
  and don't let a script throw standard error away.

## Looking after a replica
- Keep it on a disk with a journal. On FAT or exFAT, a power cut during a save can lose the file.
- To carry changes on a memory stick, list the stick in the fleet and give it its own replica. Most
  sticks come with FAT or exFAT, so format it first.
  Don't sync with a copy of a machine's directory, which the fleet would take for that machine.
- If a replica is lost or damaged, restore its latest backup or `init` an empty directory. **Before
  anything else,** sync it with the machine that it last finished a sync with, and with any that it
  began one with since. If you don't know which, or that one was lost too, sync with them all.
  Then take a new backup, and never go back to an earlier one.
- If you edit before that, an edit against a deletion may give only a warning, and no conflict. The
  replica may also number a new edit like an old one. The rest of the fleet then refuses to sync
  with it, and with every replica that took its new edits. To recover, do this for **each** of them:
  1. Move its directory aside, and keep it, since it may have edits that no other replica has.
  2. `init` an empty directory. Once they all have one, sync it with every other machine.
  3. Compare `list` of the old directory and the new. Enter the lost changes again, deletions too.
- Each change rewrites one checksummed file. With 20 machines and 100,000 piles that's 13 MB, and
  an edit took 0.15 s and a sync 0.8 s. The file also keeps about 5 bytes for every edit ever made.

## What's proved
**For a whole fleet** of any size, after any series of edits and of whole or cut-off syncs
(src/world.stet). This is of replicas in memory, none of which is ever restored or made again.
- A machine keeps each edit that has reached it, until it gets a later change whose driver had that
  edit. Independent changes are all kept as a conflict, unless they're all deletions.
- A machine that has seen a deletion never again holds a version from before it.
- A marker only goes once every machine really has seen it, and no conflicting edit is still on its
  way. A deleted pile's record goes as soon as every machine is known to have seen its markers.
- If two machines have seen the same edits of a pile, both have it as deleted, or both hold the same
  versions.
- No sync is refused, and none has anything to warn of.

**For one step,** whatever the replicas hold, and so after a restore too.
- A change is accepted exactly when the pile's state allows it. It writes one version, by this
  machine, with the values that were asked for. That descends from every version that it replaces,
  and other piles are left alone.
- A driver can only end a conflict by a resolution that names all of its versions, and only deletes
  a pile by `delete`, or by keeping a deletion.
- A sync keeps every version that either side holds, unless a side holds a later one, or has seen
  those values and no longer holds them. It lets in no other version.
- It then drops a pile exactly when all that's left is markers that every machine is known to have
  seen. What it knows of a third machine is just what the two sides knew.
- A replica has one checksum for each edit that it has seen, and never changes one. Two machines of
  a fleet are refused a sync exactly when they have different checksums for the same edit number.
- A replica that refuses a change, or another replica, stays as it was.
- A sync's warnings name exactly the piles that it brings to a replica with no record of them, with
  values whose machine hadn't seen all that this replica knew it to have. Each names that machine.
  Working them out fails exactly when the sync is refused.
- If a replica has no record of a pile, and knows every machine to have seen a deletion, values
  that were written without knowing of that deletion only reach it with a warning.

**For what's saved.** This stops at the calls to Stet's file library, which is trusted to make a
save atomic and durable, and to keep to a directory that's open even if it's moved. It says nothing
of other commands that run meanwhile.
- `add`, `edit`, `delete` and `resolve` make the change that was given, once, to the replica that
  they read. They only confirm it after a durable save of the changed replica to the same directory.
- `init` only succeeds once it has saved an empty replica for that machine, as a new file.
- `sync` only succeeds once it has saved both replicas, and they've seen the same edits. It only
  passes on a replica that it has saved, or has read from a directory that it has flushed.
- `sync` saves nothing until it has handed the warnings for the two replicas that it read to the
  function that prints them.
- A replica's file is only replaced after it has been read from the same open directory, with a good
  checksum. The new one is the same machine's, and has seen every edit that the old one had.
- The bytes that are saved read back as the same replica.

## What's only tested
- Restores in a fleet. Drawn runs of one to five machines that catch up as described above agree
  with a slow model. Runs of two to four that don't catch up still lose no edit that a replica has
  received, bring back no deleted values, and are refused exactly when a number was reused.
- That in such runs a deleted pile only comes back with a conflict or a warning, unless the edit's
  driver knew of the deletion. NOTES.md has a question about piles that were deleted twice.
- The warnings' words and order, and that each is printed once.
- That a version is never held twice, which would look like a conflict.
- Reading the command line and acting on it, the list of the fleet, the file's name, the names of
  versions such as `crane:2`, the reason that's given for a refusal, and all that's printed.
- Kills, power cuts and failing disks, which are simulated at each file operation, and the locks
  that let commands run at the same time. Two scripts also kill the real program as it adds, edits,
  deletes and resolves, and in syncs that make a conflict or drop a marker.
- That no edit is lost if directories trade names, or lock files are removed, while a command runs.
  Locks have never been tried across a real network mount.

## What's checked at run time
Damaged files and reused edit numbers are noticed by CRC-32C, which catches accidents and not
forgery. The comparisons are proved. That damage, or a different edit, changes the checksum is only
tested.
