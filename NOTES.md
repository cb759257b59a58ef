# Notes

## Open questions about the spec
- **Are two independent deletions of one pile a conflict?** We say no: both drivers want the pile
  gone, so it's deleted. Two independent edits are a conflict even if their values are equal, since
  two drivers who each haul 10 m³ from a pile of 50 both write 40.
- **What if a machine leaves the fleet for good?** The fleet is fixed when its replicas are made,
  and there's no way to change it. Deletion markers then wait for that machine forever. That costs
  space, and loses nothing.
- **May a replica be restored from a backup, or made again?** The spec doesn't say. We allow it, and
  README.md says how to catch up first. Nothing enforces that, and rules 2, 4 and 6 rely on it. If
  the crane deletes a pile and the truck is then restored and edits it, the pile is back as `ok`,
  with no warning. So it is after a sync with a copy of the truck's directory, or if a replica is
  made again and an earlier backup is then restored. The machine that receives such an edit could
  tell, since its author had seen less than it was known to have. Should that sync warn, or be
  refused? Either would also hit harmless edits. Keeping markers forever would close the gap too.
- **Should a reused edit number split the fleet?** Syncs that would mix the two edits are refused
  until the replicas on one side are made again, and their changes entered by hand. The alternative
  is a new identity for each restored replica, which needs a fleet that can change.
- **Should a fleet have an identity?** It's only its machines' names. Two crews that both have
  `crane,truck` can sync by mistake, which merges their piles for good and can split both fleets.
  The alternative is a fleet name that's given to `init`.
- **Should names that look alike be one pile?** We say no. `R12` and `r12` are two piles, and so are
  names that differ in an invisible character, or in how an `å` is encoded. They never conflict.
- **Does it have to be safe on FAT or exFAT?** We say no, and don't check the disk. A power cut
  during a save can lose the file there. The alternative is to keep two copies and write in turns.

## Rules that must always hold
1. An edit that the command has confirmed is never lost, whenever the machine is killed or loses
   power.
2. If two drivers change one pile independently, even if one of them deletes it, both changes stay
   visible as a conflict until someone resolves it.
3. A deleted pile never comes back from an old copy, however long a machine was away.
4. A deletion's marker stays until every machine is known to have seen it, and then it goes.
5. A sync that's cut off at any point harms neither replica, and running it again finishes it.
6. Machines that have seen the same edits show the same piles, in whatever order they synced.
7. A damaged file is reported. It's never shown as piles, passed on or written over.

## Other rules
- A pile is known by the name that its driver gives it, exactly as it's spelled. If two machines add
  the same name independently, that's a conflict.
- A deleted pile's name can be used again at once.
- Independent edits conflict even if they change different fields.
- A pile that has a conflict can't be edited or deleted until it's resolved.
- A resolution is an edit like any other, so two independent ones can conflict in turn.
- An edit counts even if it repeats the pile's values.
- A marker that's part of a conflict stays until that's resolved, even if everyone has seen it.
- A version's vector counts each machine's edits of all piles, and not just of that one.
- A new name, location or species is one line, with no space of any kind at either end. One that's
  already saved with a no-break space there still works. A machine's name is one word, with no
  comma. A volume is zero or more, with up to three decimal places.
- Replicas sync only if their fleets have the same names, and they belong to different machines.
- A command that changes a replica waits for as long as another one is changing it. If the two run
  on different machines, that relies on nobody removing the file `lock` meanwhile.
- If a directory is moved while a command runs, the command finishes in the moved directory.
- A replica's directory can be a symbolic link, but the two files in it can't.
- If a restored replica is used before it has caught up, a marker can go too soon. An edit against
  that deletion is still kept. It shows as a conflict wherever a remaining copy of the marker
  reaches it. Until then it's an ordinary pile, and editing it there replaces the deletion too.
