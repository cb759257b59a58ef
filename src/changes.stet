// What a driver can do to a pile, and when it's refused.
import ./piles { Patch, Pile }
import ./versions { Content, Version, is_conflict, is_deleted }

pub type Change = add(Pile) | update(Patch) | delete

pub table Refusal | message: Str {
  exists          | "there's already a pile with that name"
  missing         | "there's no such pile"
  in_conflict     | "it has a conflict, which has to be resolved first"
}

// Returns what a pile that has the versions `current` holds after the change.
pub fn Change.applied_to(self, current: [Version]) -> Content {
  // A conflict is never written over by accident.
  claim if is_conflict(current) { fails }

  match self {
    :add(pile) => {
      if not is_deleted(current) { fail Refusal.exists }
      :pile(pile)
    }
    :update(patch) => :pile(only_pile(current).patched(patch))
    :delete => {
      _ = only_pile(current)
      :deleted
    }
  }
}

fn only_pile(current: [Version]) -> Pile {
  if is_conflict(current) { fail Refusal.in_conflict }
  [Version { content: :pile(pile), .. }] = current else fail Refusal.missing
  pile
}
