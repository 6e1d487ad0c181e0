// The one shape in which every change reaches the arbiter.

import ./id { Id }
import ./needs { Needs }

// What's to become of one entry.
pub type Revision<K: Key + Copy + Owned> =
  // It has these needs from now on, whether or not it's here already.
  | set(needs: Needs<K>)
  // It keeps its keys, which are never copied, at this priority. If it isn't here, it stays away.
  | keep_keys(priority: Int)
  | remove

// Revisions that are made together. An entry that isn't named is left alone.
pub type Plan<K: Key + Copy + Owned> = Map<Id, Revision<K>>

// Returns the keys that the entry is given, if it's given any.
pub fn Revision.keys(self) -> [K]? {
  if self is :set(needs) { needs.keys[..] } else { none }
}

// Returns the priority that the entry is left with, or none if it's removed.
pub fn Revision.priority(self) -> Int? {
  match self {
    :set(needs) => needs.priority
    :keep_keys(priority) => priority
    :remove => none
  }
}

// Changes the priority that the entry is left with, unless it's removed.
pub fn Revision.set_priority(edit self, new_priority: Int) {
  match edit self {
    :set(needs) => needs.priority = new_priority
    :keep_keys(priority) => priority = new_priority
    :remove => {}
  }
}

// Whether a revision leaves an entry that had the `earlier` keys with these keys and this priority.
// An entry that isn't here has none of either.
pub spec fn Revision.leads_to(self, earlier: [K]?, keys: [K]?, priority: Int?) -> Bool {
  match self {
    :set(needs) => keys == needs.keys and priority == needs.priority
    :keep_keys(given) => keys == earlier
      and if keys is none { priority is none } else { priority == given }
    :remove => keys is none and priority is none
  }
}
