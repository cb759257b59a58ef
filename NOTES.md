# Notes

## Open questions about the spec
- **Are two independent deletions of one pile a conflict?** We say no: both drivers want the pile
  gone, so it's deleted. Two independent edits are a conflict even if their values are equal, since
  two drivers who each haul 10 m³ from a pile of 50 both write 40.
- **What if a machine leaves the fleet for good?** The fleet is fixed when its replicas are made,
  and there's no way to change it. Deletion markers then wait for that machine forever. That costs
  space, and loses nothing.

## Rules that must always hold
1. An edit that the command has confirmed is never lost, whenever the machine is killed or loses
   power.
2. If two drivers change one pile independently, even if one of them deletes it, both changes stay
   visible as a conflict until someone resolves it.
3. A deleted pile never comes back from an old copy, however long a machine was away.
4. A deletion's marker stays until every machine is known to have seen it, and then it goes.
5. A sync that's cut off at any point harms neither replica, and running it again finishes it.
6. Machines that have seen the same edits show the same piles, in whatever order they synced.
7. A damaged file is reported. It's never shown as piles, passed on or written over.
