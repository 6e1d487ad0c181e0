// A model of the map, which works everything out from scratch. It mustn't share any code with the
// package, or one mistake would be in both.

import multikey { Blocker, Id }

// The model's entries are a list, oldest first. It uses an id only as a name, and never to rank.
pub data Entry { id: Id, keys: List<Int>, priority: Int, value: Int }

// By priority, and then by age, since the sort is stable.
pub fn ranked(entries: [Entry]) -> List<Entry> {
  var order = copy entries
  order.sort_with((a, b) => a.priority > b.priority)
  order
}

pub fn active_among(entries: [Entry]) -> List<Entry> {
  var taken = List<Entry>()
  for entry in ranked(entries) {
    if not taken.any(other => other.keys.any(key => entry.keys.has(key))) { taken.push(entry) }
  }

  taken
}

// The package does this with a Set, so the model mustn't.
pub fn first_mentions(keys: [Int]) -> List<Int> {
  var kept = List<Int>()
  for at, key in keys {
    if not keys[..at].has(key) { kept.push(key) }
  }

  kept
}

// An entry's value is the number of entries that were added before it, so it gives the age too.
pub fn blockers_among(active: [Entry], entry: Entry) -> List<Blocker<Int>> {
  first_mentions(entry.keys).filter_map(key => {
    holder = try active.first_where(other => other.keys.has(key))
    is_stronger = (holder.priority, -holder.value) > (entry.priority, -entry.value)
    if is_stronger { Blocker { key, holder: holder.id } } else { none }
  })
}

pub fn amend_among(edit entries: List<Entry>, id: Id, keys: List<Int>?, priority: Int?) {
  edit entry = entries.first_where(other => other.id == id) else return
  if keys is some(named) { entry.keys = named }
  if priority is some(given) { entry.priority = given }
}

// A step of a batch, in the model's terms.
pub type Edit = add(List<Int>, Int) | remove(Id) | amend(Id, List<Int>?, Int?)

pub fn first_fault(entries: [Entry], edits: [Edit]) -> Int? {
  for at, step in edits {
    if step is :remove(id) | :amend(id, _, _) {
      if entries.all(entry => entry.id != id) or edits[..at].has(:remove(id)) { return at }
    }
  }

  none
}
