# piles

`piles` keeps the records of roadside log piles for a fleet of forestry machines that work for days
without a signal. Each driver records piles and loads on their own machine, and two machines sync
whenever they meet. Loads that were stacked and hauled add up across machines. If two drivers
changed one pile in other ways, both changes stay visible until someone chooses, and a pile that was
deleted stays deleted.

## The words it uses
- A **replica** is one machine's copy of all the piles. It's kept in a directory.
- An **edit** is any change that a driver makes. It's named for its machine and its number there, so
  `fwd:2` is the second edit on the machine `fwd`.
- A **version** is a pile as an edit left it. Its **vector** counts the edits, of any pile, that its
  driver had from each machine. That shows whether it was made knowing of another version.
- A **conflict** is when drivers who didn't know of each other's edits leave versions that disagree.
  They're all listed, and the pile can't be changed until a driver chooses one.
- A **marker** is the version that a deletion leaves. It stays until every machine is known to have
  seen it, so that one which was away can't bring the pile back.
- A **load** is wood that's stacked on a pile or hauled from it. It's counted on the pile's
  **entry**, which is the `add`, `edit`, `rename` or `resolve` that last gave the pile its values.

## Getting started
Build the program with `stet build -o tmp/piles`, and put that on your PATH. Then run the examples
on this page in order, starting in an empty folder. Each is followed by what it prints.

The first argument is always the replica's directory. These commands give a forwarder, a saw and a
truck a replica each, with the same list of the fleet. The forwarder then adds a pile, and passes it
on to the others.

```sh
piles fwd init fwd --fleet fwd,saw,truck
piles saw init saw --fleet fwd,saw,truck
piles truck init truck --fleet fwd,saw,truck
piles fwd add R7 --location "Mill road km 2" --species spruce --volume 50
piles fwd sync saw
piles fwd sync truck
piles truck list
```
```text
made a replica for fwd
made a replica for saw
made a replica for truck
added R7
synced with saw: 0 conflicts
synced with truck: 0 conflicts
PILE  STATE  VERSION  VOLUME  SPECIES  LOCATION
R7    ok     fwd:1        50  spruce   Mill road km 2
```

A sync goes both ways, and passes on what each side has had from other machines. If it's cut off,
run it again. Volumes are in cubic meters, with up to three decimal places. The largest that can be
entered is 9223372036854775.807.

A change is confirmed when its command exits with 0. It exits with 1 if it's refused, 2 for a wrong
command line, and 3 for trouble with a file. After a 3 or a kill, the change is whole or absent.
`piles --help` lists every command.

## Settling a conflict
Out of signal, the forwarder's driver corrects the pile, and the truck's driver deletes it. Then
they meet.

```sh
piles fwd edit R7 --volume 62.5
piles truck delete R7
piles truck sync fwd
piles truck conflicts
```
```text
edited R7
deleted R7
synced with fwd: 1 conflict
PILE  STATE     VERSION  VOLUME  SPECIES  LOCATION
R7    conflict  fwd:2      62.5  spruce   Mill road km 2
R7    conflict  truck:1       -  -        (deleted)
```

To settle it, keep one version and drop each of the others. If the one that you keep has values, you
can give it new ones, as in `--volume 12.5`. Here the drivers agree that the pile is gone.

```sh
piles truck resolve R7 --keep truck:1 --drop fwd:2
piles truck sync fwd
piles fwd status
```
```text
resolved R7
synced with fwd: 0 conflicts
replica of fwd: 0 piles, 0 conflicts
fwd is known to have seen fwd=2 saw=0 truck=2
saw is known to have seen fwd=1 saw=0 truck=0
truck is known to have seen fwd=2 saw=0 truck=2
the marker for R7 is waiting for saw
```

`status` says what each machine is known to have seen, and whom each marker is waiting for.

## A day with loads
Every machine gets a new pile of 100 m³. The forwarder then stacks on it, and tells the saw, while
the truck hauls from it. When the truck meets the forwarder, the loads add up.

```sh
piles fwd add R21 --location km4 --species pine --volume 100
piles fwd sync saw
piles fwd sync truck
piles fwd stack R21 --volume 18
piles fwd sync saw
piles truck haul R21 --volume 40
piles truck sync fwd
piles truck show R21
```
```text
added R21
synced with saw: 0 conflicts
synced with truck: 0 conflicts
stacked 18 on R21, now 118
synced with saw: 0 conflicts
hauled 40 from R21, now 60
synced with fwd: 0 conflicts
PILE  STATE  VERSION        VOLUME  SPECIES  LOCATION
R21   ok     fwd:4,truck:3      78  pine     km4

fwd:4 has the vector fwd=4 saw=0 truck=2
truck:3 has the vector fwd=3 saw=0 truck=3
fwd:3 set the volume to 100
fwd:4 stacked 18
truck:3 hauled 40
```

Loads on one entry form one version, which is named for the latest of them. `show` gives their
vectors, and then the entry and each load that counts.

- **If a load wasn't confirmed, check `show` before you repeat it.** It may have been saved, and
  would then count twice. Do that before you sync, since another driver's edit may take it in.
- No haul is refused for its size. A pile that's below zero is listed as `overdrawn`.
- An `edit` or a `resolve` starts afresh, with no loads, and carries the sum over unless you give
  `--volume`. You have to give it if the sum is below zero, or above the largest volume.

### Settling a conflict with a late load
A load conflicts with an edit or a deletion that didn't know of it. The saw hasn't heard of the haul
yet, and its driver changes the location.

```sh
piles saw edit R21 --location km5
piles saw sync truck
piles saw show R21
```
```text
edited R21
synced with truck: 1 conflict
PILE  STATE     VERSION  VOLUME  SPECIES  LOCATION
R21   conflict  saw:1       118  pine     km5
R21   conflict  truck:3      60  pine     km4

saw:1 has the vector fwd=4 saw=1 truck=2
truck:3 has the vector fwd=3 saw=0 truck=3
fwd:3 set the volume to 100
truck:3 hauled 40
```

Neither volume is right, and the version that you drop takes its loads with it. So keep the edit,
and give the volume with the late loads in it, which here is 118 less 40.

```sh
piles saw resolve R21 --keep saw:1 --drop truck:3 --volume 78
piles saw sync fwd
piles saw sync truck
```
```text
resolved R21
synced with fwd: 0 conflicts
synced with truck: 0 conflicts
```

A load is late if its number is above its machine's count in the edit's vector, as `truck:3` is
above `truck=2`. The edit already knew of any others that are listed. If the edit's volume was
measured after the late loads were made, leave them out too. `--keep` and `--drop` need a version's
whole name, such as `fwd:4,truck:3`.

## Renaming a pile
A renamed pile is the same pile, with the same location, species and volume, and other machines get
the name when they sync. The new name can't be in use, and the old one is free at once. Like an
`edit`, a rename starts afresh and carries the sum over, so if that's below zero or too large,
`edit` the volume first.

A rename conflicts with a load, or any other change to the pile, that didn't know of it. Both
versions are then listed under the new name.

```sh
piles fwd rename R21 R12
piles truck haul R21 --volume 8
piles truck sync fwd
piles fwd list
```
```text
renamed R21 to R12
hauled 8 from R21, now 70
synced with fwd: 1 conflict
PILE  STATE     VERSION  VOLUME  SPECIES  LOCATION
R12   conflict  fwd:5        78  pine     km5
R12   conflict  truck:4      70  pine     km5 (named R21)
```

Settle it like any late load. The pile takes the name of the version that you keep, unless that's a
deletion, or another pile has that name by now.

```sh
piles fwd resolve R12 --keep fwd:5 --drop truck:4 --volume 70
```
```text
resolved R12
```

## Using a name again
Each `add` makes a pile of its own, and a change belongs only to the pile that it was made on.
Different piles conflict only while they go by one name. Two live ones always do. A deleted pile
conflicts with a live one if no change to either, even its `add`, was made knowing of the other.
Here the forwarder and the truck each add R21, and the truck deletes its own.

```sh
piles fwd add R21 --location km9 --species birch --volume 7
piles truck add R21 --location km9 --species birch --volume 8
piles truck delete R21
piles truck sync fwd
piles truck conflicts
```
```text
added R21
added R21
deleted R21
synced with fwd: 1 conflict
PILE  STATE     VERSION  VOLUME  SPECIES  LOCATION
R21   conflict  fwd:7         7  birch    km9
R21   conflict  truck:6       -  -        (deleted)
```

- **A conflict's rows may be different piles.** A resolution leaves only one, or none if it keeps a
  deletion. If you want both, note the other's values before you drop it, and `add` it again under a
  free name.
- **If two drivers add the same wood, and one renames it before they sync, it's listed twice with no
  conflict.** Nothing that's recorded can tell that they meant the same wood, so delete one.
- Names that only look alike are different piles, and never conflict. That goes for `R12` and `r12`,
  and for names that differ in an invisible character, or in how an `å` is encoded.

## If a sync warns
A replica that was restored, copied or made again can edit a pile whose deletion it has missed. If
the marker has gone, the sync keeps that edit, so the pile is back. It exits with 0 as usual, but
first prints this on standard error:

    piles: warning: R12 may have been deleted: it was changed on truck, whose replica was restored, copied or made again

**Check the pile, and delete it again if it's gone.** If it has a conflict, resolve that first.
- A pile that really is new can draw the warning, since without the marker the two look the same.
- A replica that's made again can draw it for its own old piles while it catches up, even if you do
  that just as the next section says. So the warning alone is no reason to delete a pile.
- Later syncs needn't repeat it, and it isn't saved. So act on it even if the sync was then cut off,
  and don't let a script throw standard error away.

## Looking after a replica
- A fleet is known only by its machines' names. If two crews both have `fwd,saw,truck`, a sync
  between them can merge their piles for good. So choose names that no other crew has, such as
  registration numbers.
- Keep a replica on a disk with a journal. On FAT or exFAT, a power cut during a save can lose the
  file.
- To carry changes on a memory stick, list the stick in the fleet and give it its own replica. Most
  sticks come with FAT or exFAT, so format it first.
  Don't sync with a copy of a machine's directory, which the fleet would take for that machine.
- If a replica is lost or damaged, restore its latest backup or `init` an empty directory. **Before
  anything else,** sync it with the machine that it last finished a sync with, and with any that it
  began one with since. If you don't know which, or that one was lost too, sync with them all.
  Then take a new backup, and never go back to an earlier one.
- If you edit before that, an edit against a deletion may give only a warning, and no conflict. The
  replica may also number a new edit like an old one. The rest of the fleet then refuses to sync
  with it, and with every replica that took its new edits. To recover, do this for **each** of them:
  1. Move its directory aside, and keep it, since it may have edits that no other replica has.
  2. `init` an empty directory. Once they all have one, sync it with every other machine.
  3. Compare `list` of the old directory and the new. Enter the lost changes again, deletions too.
     Compare `show` to find the lost loads, and enter each of them on one machine only.
- **A restore can swallow a whole run of loads.** For as long as the restored replica exactly
  repeats the loads that it lost, each counts as the lost one, with no warning. If the truck hauls
  10 three times, syncs, is restored and hauls 10 three more times, only 30 comes off the pile.
  That's another reason to sync before anything else.
- An earlier release refuses any replica that this one has changed or synced with. So update every
  machine first. Adds of one name that an earlier release took for one pile stay one.
- Each change rewrites one checksummed file. With 20 machines and 100,000 piles that's about 19 MB,
  and an edit took 0.2 s and a sync 0.9 s. The file also keeps about 5 bytes for every edit ever
  made. It keeps a pile's loads until the pile's next edit, at about 15 bytes each for each latest
  load.

## What's proved
Stet's prover has checked these promises for every possible input, and not just for examples. As
long as no replica is restored, copied or made again:
- Your change stays until someone who has seen it changes the pile again. If another driver changed
  the pile meanwhile, both changes are kept.
- Each load counts once, in whatever order the machines sync, until a driver who has seen it gives
  the pile new values or deletes it.
- Once your machine has heard that a pile was deleted, no old copy brings it back.
- A command only confirms your change after it has saved it.

What happens after a restore is mostly only tested. So are surviving a kill or a power cut, and the
text that's printed. The rest of this section gives exactly what's proved, and the next one lists
what's only tested.

**For a whole fleet** of any size, after any series of edits and of whole or cut-off syncs
(src/world.stet). This is of replicas in memory, none of which is ever restored or made again.
It follows one pile through any renames.
- A machine keeps each edit that has reached it, until it gets a later change whose driver had that
  edit. Independent changes are all kept. They're a conflict, unless they're all deletions, or all
  loads on one entry.
- A load that has reached a machine counts there, on the entry that it was made on, until that
  machine gets an entry or a deletion whose driver had the load. A version counts nothing but loads
  that were made on its entry, and two loads are never taken for one.
- A machine that has seen a deletion never again holds a version from before it.
- A marker only goes once every machine really has seen it, and no conflicting edit is still on its
  way, unless a later change to that pile takes its place. A deleted pile's record goes as soon as
  every machine is known to have seen its markers, unless the last sync left it in conflict with
  another pile.
- If two machines have seen the same edits of a pile, both have it as deleted, or both hold the same
  versions.
- No sync is refused, and none has anything to warn of.

**For one step,** whatever the replicas hold, and so after a restore too.
- A change goes to the pile that has the name that was given, and is accepted exactly when that
  pile's state allows it. It writes one version, by this machine, with the values that were asked
  for. That descends from every version that it replaces, and piles with other names are left alone.
- An `add` makes a pile of which the replica had no record, and leaves every marker alone.
- Two live piles with one name are counted as a conflict, and so are a deleted and a live one that
  were found not to know of each other.
- A rename is accepted exactly when one pile has the old name, it has no conflict, its sum can be
  carried over and the new name is free. It's one edit, and changes no location, species or volume.
  The old name is then free, and only that pile has the new one.
- No other change renames a pile, except that a resolution which keeps values may give it a name
  that was free.
- Piles that are listed under one name only accept a resolution that names all of their versions.
  It deletes all but the pile that's kept, or all of them if it keeps a deletion. That such a
  resolution is accepted is only tested.
- A version is an entry, a deletion, or all of the latest loads on one entry. Its volume is exactly
  its entry's, plus what was stacked, less what was hauled. Each load counts once, however many of
  the latest knew of it, and in whatever order those arrived.
- An edit or a resolution that gives no volume carries that sum over, and is refused if the sum is
  below zero or above the largest volume. No load is refused for its size.
- A driver can only end a conflict by a resolution that names all of its versions, and only deletes
  a pile by `delete`, by keeping a deletion, or by keeping another pile of the same name.
- A sync keeps every version that either side holds, unless a side holds a later one, or has seen
  those values and no longer holds them. It lets in no other version. Here, and for warnings, each
  latest load is taken as a version by itself.
- It then drops a pile exactly when all that's left is markers that every machine is known to have
  seen, and that conflict with no other pile. Dropping it starts and ends no conflict. What a
  replica knows of a third machine is just what the two sides knew.
- A replica has one checksum for each edit that it has seen, and never changes one. Two machines of
  a fleet are refused a sync exactly when they have different checksums for the same edit number.
- A replica that refuses a change or a sync stays as it was.
- A sync warns exactly when it brings a pile to a replica with no record of it, and the machine
  that wrote its values lacked an edit that this replica knew it to have seen. The warning names
  that machine, and gives the name that the pile goes by once either side has received the other.
  Looking for warnings never makes a sync fail that would otherwise go through.
- If a replica has no record of a pile, and knows every machine to have seen a deletion, values
  that were written without knowing of that deletion only reach it with a warning.

**For what's saved.** This stops at the calls to Stet's file library, which is trusted to make a
save atomic and durable, and to keep to a directory that's open even if it's moved. It says nothing
of other commands that run meanwhile.
- `add`, `edit`, `rename`, `stack`, `haul`, `delete` and `resolve` make the change that was given,
  once, to the replica that they read. They only confirm it after a durable save of the changed
  replica to the same directory.
- `init` only succeeds once it has saved an empty replica for that machine, as a new file.
- `sync` only succeeds once it has saved both replicas, and they've seen the same edits. It only
  passes on a replica that it has saved, or has read from a directory that it has flushed.
- `sync` saves nothing until it has handed the warnings for the two replicas that it read to the
  function that prints them.
- A replica's file is only replaced after it has been read from the same open directory, with a good
  checksum. The new one is the same machine's, and has seen every edit that the old one had.
- The bytes that are saved read back as the same replica.

## What's only tested
- Restores in a fleet. Drawn runs of one to five machines that catch up as described above agree
  with a slow model. Runs of two to four that don't catch up still lose no edit that a replica has
  received, count no load twice, bring back no deleted values, and are refused exactly when a number
  was reused for a different edit.
- That in such runs a deleted pile only comes back with a conflict or a warning, unless the edit's
  driver knew of the deletion. If there were two, knowing of one is enough.
- That adds on different machines are never taken for one pile, nor a new pile for one whose marker
  has gone. Finding whether a change was made knowing of another pile, and that machines with the
  same edits list the same rows, whichever markers they've dropped. All of these are compared with
  the slow model, which forgets nothing.
- The warnings' words and order, that each is printed once, and that a sync goes through if they
  can't be written.
- Which of its versions' names a pile in conflict goes by, which name a resolution gives it, and
  that piles which share a name are printed as one conflict.
- That files from earlier releases still read and sync. That those releases refuse a newer file was
  only tried by hand, with the last of them.
- The order of versions and loads, the state `overdrawn`, and writing a sum in decimal.
- That a version is never held twice, which would look like a conflict.
- Reading the command line and acting on it, the list of the fleet, the file's name, the names of
  versions such as `fwd:2`, the reason that's given for a refusal, and all that's printed.
- Kills, power cuts and failing disks, which are simulated at each file operation, and the locks
  that let commands run at the same time. Two scripts also kill the real program as it adds, edits,
  renames, stacks, deletes and resolves, and in syncs that make a conflict, drop a marker or pass on
  a rename.
- That no edit is lost if directories trade names, or lock files are removed, while a command runs.
  Locks have never been tried across a real network mount.

## What's checked at run time
Damaged files and reused edit numbers are noticed by CRC-32C, which catches accidents and not
forgery. The comparisons are proved. That damage, or a different edit, changes the checksum is only
tested.

## Where things are
SPEC.md is the owner's brief, and NOTES.md has the rules that this page doesn't give.

| In src/ | What it has |
|-|-|
| main.stet, entered.stet, report.stet | The command line, and the text that's printed |
| names.stet, changes.stet | What a driver can do to a pile, and when that's refused |
| listing.stet | Which piles are listed under each name, and which names have a conflict |
| replica.stet, replica/ | The saved state, and all that can change it |
| versions.stet, loads.stet | One pile's versions, and what its loads add up to |
| warnings.stet, history.stet | Noticing a replica that was restored |
| storage.stet | Files, locks and the steps of a sync |
| world.stet, proofs/ | The proofs about a whole fleet |
| commands/ | Tests of the whole command, with a file for each subject |
| model.tests, restore.tests | Drawn runs, which are compared with slow models |

The scripts in test/ run the built program, and one of them runs this page's examples. To check
everything, run `stet prove --thorough` and then `stet test --thorough --scripts`.
