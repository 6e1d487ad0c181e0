// Generic code is proved only for the types that it's given. This program gives the package and
// proved.stet several kinds of key and value.
//
// Its `must` line has the prover show that no lookup or sum in them can fail, too. That line can't
// go in multikey.stet. Those proofs need the package's claims, which a user's release doesn't apply
// to its guards, so every such release would be rejected.

must only panic explicitly

import ../multikey { MultiKeyMap }
import ../proved

type Resource = room(Text) | projector
data Slot { resource: Resource, hour: u8 }
data RoomId { number: Size }

// This can't be copied, and its float may not even equal itself.
unique type Ticket { owners: List<Text>, price: F64 }

fn main() {
  use_everything<Int, Int>(0, () => 0)
  use_everything<u8, ()>(0, () => ())
  use_everything<Text, Text>("room", () => "talk")
  use_everything<(Text, Int), List<u8>>(("room", 9), () => [])
  use_everything<RoomId, Int>(RoomId { number: 1 }, () => 0)
  use_everything<Slot, Ticket>(Slot { resource: :projector, hour: 9 }, () => Ticket {
    owners: [],
    price: 0.0,
  })
}

fn use_everything<K: Key + Copy + Owned, V: Owned>(key: K, new_value: fn() -> V) {
  var map = MultiKeyMap<K, V>.new()
  id = map.add([key], 0, new_value()).id

  // Nothing here needs these rules. Citing them is what has them proved for K and V.
  proof {
    proved.an_entry_holds_all_of_its_keys_or_none(map, id, key)
    proved.a_key_finds_its_holders_value(map, key)
    proved.size_counts_each_entry_once(map)
    proved.ids_are_the_ranking(map)
    proved.the_active_entries_are_those_taken_in_turn(map, map.ids())
    if map.holder(key) is some(holder) and holder != id and map.is_active(id) {
      proved.no_key_has_two_active_holders(map, id, holder)
    }

    if not map.is_active(id) { proved.a_waiting_entry_is_blocked_by_a_stronger_one(map, id) }
  }

  proved.edit_by_id(edit map, id, new_value())
  proved.edit_by_key(edit map, key, new_value())
  _ = map.blockers(id)
  _ = map.amend(id, [key], 1)
  _ = proved.a_batch_does_as_previewed(edit map, [:add([key], 0, new_value())])
  proved.rename_to_an_unused_key(edit map, key, key)
  _ = map.remove(id)
}
