# Reviews

## 2027-01-06, at 7fa2680 (after `rename`)
### What was tried
All of it was on the built program, and nothing went wrong but the two bugs below.
- Renames against loads, deletions, adds, swaps, other renames, opposite resolutions and restores.
- 400 random runs of two to four machines, about 97,000 commands with the checks. They checked
  refusals, that other piles stay as they were, and that the fleet ends in agreement with no markers.
- Odd names, volumes and paths. A file cut short, links, one replica inside another, a full disk for
  the output, 60 commands at once, and 321 kills of renames and syncs.
- Files from the release before renames, which in turn refuses the new ones.
- 100,000 piles on 20 machines: a rename took 0.2 s, and a sync 1.1 s.

Real power cuts, FAT and network mounts weren't tried.

### Bugs
Both start from empty replicas of the fleet `fwd,saw,truck`. Both show a conflict, but between the
wrong piles, and neither loses anything until a driver resolves it.

**1. Two independent adds of R21 don't conflict with each other, if one reuses a renamed pile's
name.** fwd mends its typo, and then both drivers record the real R21:

    piles fwd add R21 --location km4 --species pine --volume 100
    piles fwd rename R21 R12
    piles fwd add R21 --location km9 --species birch --volume 7
    piles truck add R21 --location km9 --species birch --volume 8
    piles truck sync fwd
    piles truck list

*Right:* R21 is a conflict between 7 and 8. The ticket says that the old name "can be used again at
once", and NOTES.md that "if two machines add the same name independently, that's a conflict".

*Seen:* R21 is `ok` and takes loads, and `show R21` gives no sign of the truck's 8.

    PILE  STATE     VERSION  VOLUME  SPECIES  LOCATION
    R12   conflict  fwd:2       100  pine     km4
    R12   conflict  truck:1       8  birch    km9 (named R21)
    R21   ok        fwd:3         7  birch    km9

If the truck keeps its figure, by `resolve R12 --keep truck:1 --drop fwd:2`, the pine is gone and
the birch is listed twice, as R12 with 8 and R21 with 7, both `ok`. NOTES.md's open question allows
the conflict under R12, but not the `ok` under R21.

**2. A rename conflicts with a new pile that has taken the old name, and takes that name from it.**

    piles fwd add R21 --location km4 --species pine --volume 100
    piles fwd sync saw
    piles fwd sync truck
    piles fwd rename R21 R12
    piles truck delete R21
    piles truck add R21 --location km9 --species birch --volume 7
    piles truck sync fwd
    piles truck list

*Right:* R12 is a conflict between the rename and the deletion, and R21 is `ok` with 7. NOTES.md says
that a rename conflicts with a "deletion or rename of that pile, and not with a change to a new pile
that has taken the old name", and SPEC.md that an edit and a deletion both stay visible.

*Seen:* no row shows the deletion, and the truck's new pile is listed as a version of R12.

    PILE  STATE     VERSION  VOLUME  SPECIES  LOCATION
    R12   conflict  fwd:2       100  pine     km4
    R12   conflict  truck:2       7  birch    km9 (named R21)

On the truck, `show R21` and `haul R21 --volume 1` say "there's no such pile". Keeping `fwd:2` drops
the birch. Even if fwd also deletes R12 before the sync, so that both agree that the pine is gone,
the birch is listed as a conflict under R12.

### For the owner to decide
README.md or NOTES.md allows each of these. Each was seen, and could hurt a driver.
- **Mending a typo doesn't free the name for the fleet** (NOTES.md's open question). If fwd adds R21
  and renames it to R12 before any sync, the truck's own R21 still becomes a row of R12, and the
  truck is told that it has no R21. A mistyped name may well be a real pile's. Bug 1 is close to this.
- **A conflict between two real piles can't be resolved with both kept.** One has to be typed in
  again. That's so even if the kept one takes another name: fwd renames R21 to R12, deletes it and
  adds a new R12, while the truck hauls from R21. Keeping the haul gives R21, and deletes the new R12.
- **A deletion can miss an independent add of a renamed pile's old name.** After everyone has R21
  renamed, fwd and the truck each add R21, and the truck deletes its own. They sync with 0 conflicts,
  and the truck has R21 again, `ok`.
- **The warning is the only sign that a deleted pile is back, and it isn't saved.** With standard
  error on a full disk, the sync exits with 0, and the next one says nothing. Once the pile is edited
  on the machine that was warned, it also replaces a third machine's marker without a word.
- **A restored replica's exact repeat of its lost load counts once.** Two hauls of 40 from 100 leave
  60. The last ticket accepted this.
- **A rename accepts a name that only looks like one in use,** such as R12 with a zero-width space.
- **Two crews with the same machine names can sync,** which merges their piles for good.
