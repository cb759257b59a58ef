# Reviews
Each review describes the commit that it names. The first one's two bugs have since been fixed, and
so have these points: mending a typo, a deletion that misses an independent add, agreeing to a
deletion, and a new pile under a deleted name.

## 2027-01-06, at 7fa2680 (after `rename`)
### What was tried
All of it was on the built program, and nothing went wrong but the two bugs below.
- Renames against loads, deletions, adds, swaps, other renames, opposite resolutions and restores.
- 400 random runs of two to four machines, about 97,000 commands with the checks. They checked
  refusals, that other piles stay as they were, and that the fleet ends in agreement with no markers.
- Odd names, volumes and paths. A file cut short, links, one replica inside another, a full disk for
  the output, 60 commands at once, and 321 kills of renames and syncs.
- Files from the release before renames, which in turn refuses the new ones.
- 100,000 piles on 20 machines: a rename took 0.2 s, and a sync 1.1 s.

Real power cuts, FAT and network mounts weren't tried.

### Bugs
Both start from empty replicas of the fleet `fwd,saw,truck`. Both show a conflict, but between the
wrong piles, and neither loses anything until a driver resolves it.

**1. Two independent adds of R21 don't conflict with each other, if one reuses a renamed pile's
name.** fwd mends its typo, and then both drivers record the real R21:

    piles fwd add R21 --location km4 --species pine --volume 100
    piles fwd rename R21 R12
    piles fwd add R21 --location km9 --species birch --volume 7
    piles truck add R21 --location km9 --species birch --volume 8
    piles truck sync fwd
    piles truck list

*Right:* R21 is a conflict between 7 and 8. The ticket says that the old name "can be used again at
once", and NOTES.md that "if two machines add the same name independently, that's a conflict".

*Seen:* R21 is `ok` and takes loads, and `show R21` gives no sign of the truck's 8.

    PILE  STATE     VERSION  VOLUME  SPECIES  LOCATION
    R12   conflict  fwd:2       100  pine     km4
    R12   conflict  truck:1       8  birch    km9 (named R21)
    R21   ok        fwd:3         7  birch    km9

If the truck keeps its figure, by `resolve R12 --keep truck:1 --drop fwd:2`, the pine is gone and
the birch is listed twice, as R12 with 8 and R21 with 7, both `ok`. NOTES.md's open question allows
the conflict under R12, but not the `ok` under R21.

**2. A rename conflicts with a new pile that has taken the old name, and takes that name from it.**

    piles fwd add R21 --location km4 --species pine --volume 100
    piles fwd sync saw
    piles fwd sync truck
    piles fwd rename R21 R12
    piles truck delete R21
    piles truck add R21 --location km9 --species birch --volume 7
    piles truck sync fwd
    piles truck list

*Right:* R12 is a conflict between the rename and the deletion, and R21 is `ok` with 7. NOTES.md says
that a rename conflicts with a "deletion or rename of that pile, and not with a change to a new pile
that has taken the old name", and SPEC.md that an edit and a deletion both stay visible.

*Seen:* no row shows the deletion, and the truck's new pile is listed as a version of R12.

    PILE  STATE     VERSION  VOLUME  SPECIES  LOCATION
    R12   conflict  fwd:2       100  pine     km4
    R12   conflict  truck:2       7  birch    km9 (named R21)

On the truck, `show R21` and `haul R21 --volume 1` say "there's no such pile". Keeping `fwd:2` drops
the birch. Even if fwd also deletes R12 before the sync, so that both agree that the pine is gone,
the birch is listed as a conflict under R12.

### For the owner to decide
README.md or NOTES.md allows each of these. Each was seen, and could hurt a driver.
- **Mending a typo doesn't free the name for the fleet** (NOTES.md's open question). If fwd adds R21
  and renames it to R12 before any sync, the truck's own R21 still becomes a row of R12, and the
  truck is told that it has no R21. A mistyped name may well be a real pile's. Bug 1 is close to this.
- **A conflict between two real piles can't be resolved with both kept.** One has to be typed in
  again. That's so even if the kept one takes another name: fwd renames R21 to R12, deletes it and
  adds a new R12, while the truck hauls from R21. Keeping the haul gives R21, and deletes the new R12.
- **A deletion can miss an independent add of a renamed pile's old name.** After everyone has R21
  renamed, fwd and the truck each add R21, and the truck deletes its own. They sync with 0 conflicts,
  and the truck has R21 again, `ok`.
- **The warning is the only sign that a deleted pile is back, and it isn't saved.** With standard
  error on a full disk, the sync exits with 0, and the next one says nothing. Once the pile is edited
  on the machine that was warned, it also replaces a third machine's marker without a word.
- **A restored replica's exact repeat of its lost load counts once.** Two hauls of 40 from 100 leave
  60. The last ticket accepted this.
- **A rename accepts a name that only looks like one in use,** such as R12 with a zero-width space.
- **Two crews with the same machine names can sync,** which merges their piles for good.

## 2027-01-06, at a04cb99 (a second look at the same code)
**No new bug was found.** The code hasn't changed, so the two above are still open.

### What was tried
All of it was on the built program, and was chosen from what the last review left out.
- 600 random runs of two to five machines against a separate model that follows each real pile, and
  checks every row's version, state, volume and name. They had renames onto old names, 11,000
  resolutions, 7,600 syncs killed at a save, and 2,600 restores that caught up as README.md says.
  No `add` reused a name, which keeps clear of the two bugs. 17 runs were ended early, at a
  resolution of three or more piles, since the model didn't know the order of its deletions.
- 700 random runs that upgrade midway from one of four earlier releases, back to the first, most of
  them with restores. Without a rename, they print what the old release prints, except for warnings
  that it didn't have yet.
- About 3,000 errors and signals, injected in turn at the system calls of `init`, `haul`, `sync` and
  a resolution of two piles. Each replica was left old or new, and a rerun finished the job.
- README.md's recovery from a reused edit number, closed or broken standard streams, signals while
  waiting for a lock, odd flags, and a directory name that isn't UTF-8.
- Six loops at once that sync and stack around a ring of three machines: all 1,800 loads counted.
  A fleet of 200 machines that all stack on the same 20 piles: a sync took 0.2 s.

Real power cuts, FAT and network mounts still haven't been tried.

### For the owner to decide
Each was seen, and may be what you want. The fleet is `fwd,saw,truck`, and the first three begin with
R21 (pine, 100) on every machine.
- **A restore can swallow a whole run of loads, and not just the first.** Back the truck up, haul 10
  three times, and sync with fwd. Restore it, haul 10 three more times, and sync. That leaves 70 and
  not 40, with no warning or refusal. It follows from the ticket's "no random tag", but rule 11 in
  NOTES.md says that the one limit is the *first* edit, and README.md the first load. A truck that
  always takes a full load could meet this, so at least those words should change.
- **Agreeing to a deletion can bring back a pile's old name, and tie a new pile to its conflict.**

      piles fwd rename R21 R12
      piles fwd sync saw
      piles truck delete R21
      piles truck sync fwd
      piles fwd resolve R12 --keep truck:1 --drop fwd:2
      piles saw haul R12 --volume 40
      piles saw add R21 --location km9 --species birch --volume 7
      piles saw sync fwd

  The resolution prints only `resolved R12`, but names its marker R21. So the saw is now told that it
  has no R12, and lists this. Keeping either the deletion or the haul deletes the birch, which was
  added knowing of the rename. NOTES.md's rules for names allow each step.

      PILE  STATE     VERSION  VOLUME  SPECIES  LOCATION
      R21   conflict  fwd:3         -  -        (deleted)
      R21   conflict  saw:1        60  pine     km4 (named R12)
      R21   conflict  saw:2         7  birch    km9

- **A new pile under a deleted name is taken for the old pile.** These are close to bug 2, so settle
  them with it. In both, fwd deletes R21 and adds a new one, of birch.
  - If the truck deletes the pine too, the birch conflicts with that deletion and takes no loads. A
    driver who keeps the deletion, as both wanted, deletes the birch.
  - If fwd renames the birch to R12 while the truck hauls from the pine, the haul is listed as a row
    of R12, `(named R21)`, and no row shows the deletion. That looks like README.md's late load on a
    renamed pile, whose advice would take the pine's haul off the birch.
- **Recovering just as README.md says can give false warnings.** fwd adds three piles and syncs with
  the saw, and the truck adds one. fwd's replica is made again, and is synced with them all, the
  truck first. The sync with the saw warns that all three "may have been deleted", though nothing was
  ever deleted, and nothing was edited after the `init`.

One harmless slip: NOTES.md says that an earlier release can't read any file that this one has saved,
but it does read a newly made, empty replica, and reads it correctly.
