# piles

Keeps a forestry machine's copy, or replica, of the fleet's roadside log piles in a directory, and
syncs it with other machines' directories. Independent changes to one pile stay visible as a
conflict, and deleted piles stay deleted.

Build it with `stet build -o tmp/piles`, and put that on your PATH.

## Using it
Give each machine a replica, with the same list of the fleet. Volumes are in cubic meters.

    piles crane init crane --fleet crane,truck
    piles truck init truck --fleet crane,truck
    piles crane add R12 --location "Mill road km 4" --species pine --volume 50
    piles crane sync truck

The first argument is the replica's directory. A sync goes both ways, and passes on what each side
has had from other machines. If it's cut off, run it again. Here the drivers disagree:

    piles crane edit R12 --volume 62.5
    piles truck delete R12
    piles truck sync crane
    piles truck conflicts

That prints both versions:

    PILE  STATE     VERSION  VOLUME  SPECIES  LOCATION
    R12   conflict  crane:2    62.5  pine     Mill road km 4
    R12   conflict  truck:1       -  -        (deleted)

To settle it, keep one version, with new values if you like, and drop each of the others.

    piles truck resolve R12 --keep crane:2 --drop truck:1 --volume 12.5
    piles truck sync crane
    piles crane list
    piles crane show R12
    piles crane status

`show` gives a pile's version vectors. `status` gives what each machine is known to have seen, and
whom each deletion's marker is waiting for.

A change is confirmed when its command exits with 0. It exits with 1 if it's refused, 2 for a wrong
command line, and 3 for trouble with a file. After a 3 or a kill, the change is whole or absent.

## Looking after a replica
- Keep it on a disk with a journal. On FAT or exFAT, a power cut during a save can lose the file.
- To carry changes on a memory stick, list the stick in the fleet and give it its own replica.
  Don't sync with a copy of a machine's directory, which the fleet would take for that machine.
- If a replica is lost or damaged, restore its latest backup or `init` an empty directory. **Before
  anything else,** sync it with the machine that it last finished a sync with, and with any that it
  began one with since. If you don't know which, or that one was lost too, sync with them all.
- If you edit before that, the replica may number a new edit like an old one, and syncs that would
  mix the two are refused. Then `list` its piles, start it again, along with any replica that took
  its new edits, and enter those again. An edit against a deletion may also fail to show as a
  conflict (NOTES.md).
- Each change rewrites one checksummed file. With 20 machines and 100,000 piles that's 13 MB, and
  an edit took 0.15 s and a sync 0.8 s. The file also keeps about 5 bytes for every edit ever made.

## What's proved
These are about one step on replicas in memory, whatever they hold.
- A sync merges in every version that either side holds, unless one side holds a later version or
  has seen it and since dropped the pile. It lets in no other version.
- It then drops a pile exactly when all that's left is markers that every machine is known to have
  seen. What it knows of a third machine is just what the two sides knew.
- If each side holds one version of a pile, they were made independently and they aren't both
  deletions, then both are kept.
- A pile that a replica has dropped can only return by an edit that this replica has never seen.
- A driver can only end a conflict by a resolution that names all of its versions, and only deletes
  a pile by `delete`, or by keeping a deletion.
- An edit descends from every version that it replaces, and leaves other piles alone. A refused
  edit or sync changes no replica.

It's also proved that `add`, `edit`, `delete` and `resolve` only succeed after a durable save has.

## What's only tested
- That those steps add up over a whole fleet: replicas converge, and a marker never goes while a
  conflicting edit is on its way. Random runs of three machines are compared with a slow model.
- That the right values are stored, read back and printed, and that fair changes are accepted.
- Kills, power cuts and failing disks, which are simulated at each file operation, and commands that
  run at the same time. A script also kills the real program while three machines edit and sync.
- That damaged files and reused edit numbers are noticed. Both are checked at run time, by CRC-32C,
  which catches accidents and not forgery.
