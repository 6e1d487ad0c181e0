// Makes up calls, keys and values for the tests that compare the map with the model.

import multikey { Id }
import random
import ./checked_map { CheckedMap }
import ./model { Edit }

// ## Calls that Stet generates

// There are few keys and priorities, so that clashes and ties are common.
pub type SmallKey = Int where 0 <= it < 6
pub type SmallPriority = Int where -1 <= it <= 2

pub type SmallEdit =
  | add(List<SmallKey>, SmallPriority)
  | remove(u8)
  | amend(u8, List<SmallKey>?, SmallPriority?)

pub type Call =
  | single(SmallEdit)
  | batch(List<SmallEdit>)
  | preview(List<SmallEdit>)
  | rename(SmallKey, SmallKey)

fn as_ints(keys: List<SmallKey>) -> List<Int> { keys.map(key => Int(key)) }

// This may pick an entry that's already been removed.
fn pick(issued: [Id], number: u8) -> Id? {
  if issued.is_empty() { none } else { issued[Int(number) % issued.size] }
}

fn edit_for(issued: [Id], small: SmallEdit) -> Edit? {
  match small {
    :add(keys, priority) => :add(as_ints(keys), priority)
    :remove(number) => :remove(try pick(issued, number))
    :amend(number, keys, priority) =>
      :amend(try pick(issued, number), keys.map(as_ints), priority.map(given => Int(given)))
  }
}

pub fn follow_calls<K: Key + Copy + Owned, V: Equal + Copy + Owned>(
  calls: [Call],
  take key_for: fn(Int) -> K,
  take value_for: fn(Int) -> V,
) {
  var map = CheckedMap { key_count: 6, key_for, value_for }
  for call in calls {
    match call {
      :single(small) => if edit_for(map.issued, small) is some(step) { map.make_singly(step) }
      :batch(edits) => map.apply(edits.filter_map(small => edit_for(map.issued, small)))
      :preview(edits) => map.preview(edits.filter_map(small => edit_for(map.issued, small)))
      :rename(old_key, new_key) => map.rename(old_key, new_key)
    }
  }
}

// ## Steps that are drawn at random

// This names entries that are in the map, so only a batch that names one twice can be refused.
pub fn draw_edit(map: CheckedMap<Int, Int>, edit rng: random.Rng) -> Edit {
  keys = List.filled_by(1 + rng.below(3), _ => rng.below(map.key_count))
  priority = rng.below(6)
  entry = map.entries.get(rng.below(40)) else return :add(keys, priority)
  match rng.below(5) {
    0 => :amend(entry.id, keys, none)
    1 => :amend(entry.id, none, priority)
    2 => :amend(entry.id, keys, priority)
    else => :remove(entry.id)
  }
}

// ## A key or a value for each of the model's numbers

// The first of these is empty, and each is the start of the next.
pub fn as_text(number: Int) -> Text { "café ".repeat(number) }

// These differ only in where the text is split.
pub fn as_tuple(number: Int) -> (Text, Text) { ("a".repeat(number), "a".repeat(5 - number)) }

pub fn as_list(number: Int) -> List<u8> { List.filled(number, u8(0)) }

pub type Resource = room(Text) | projector
pub data Slot { resource: Resource, hour: Int }

pub fn as_slot(number: Int) -> Slot {
  Slot { resource: if number < 2 { :projector } else { :room("{number / 2}") }, hour: number % 2 }
}
