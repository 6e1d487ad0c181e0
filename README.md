# multikey
A map in which each entry holds a whole set of keys or none of them. A plug-in may need three shortcuts together, or a booking a room and a projector, and half is useless. A stronger entry displaces weaker ones, which wait, and return by themselves when their keys come free.

Add it to a program with `stet add DIR local/multikey`, where DIR is this folder.

```stet
import local/multikey { MultiKeyMap }

fn main() {
  var bookings = MultiKeyMap<Text, Text>.new()
  talk = bookings.add(["room", "projector"], 2, "talk").id
  film = bookings.add(["projector"], 1, "film").id  // This waits for the projector.

  // The exam takes the room, so the talk gives up the projector too, and the film gets it.
  exam = bookings.add(["room"], 3, "exam")
  Console.print("{exam.changes.displaced == [talk]}")           // true
  Console.print("{exam.changes.activated == [exam.id, film]}")  // true
  Console.print(bookings.get("projector") else "free")          // film
  for blocker in bookings.blockers(talk) else [] {
    Console.print("the talk needs the {blocker.key}")           // the talk needs the room
  }

  _ = bookings.remove(exam.id)
  Console.print(bookings.get("projector") else "free")          // talk
}
```

demo/main.stet is a longer program, which acts on each change that's reported.

## The calls
A `MultiKeyMap<K, V>` has keys of any type that a Map's could be, as long as they're owned and can be copied, and a value for each entry. One entry *outranks* another if it has the higher priority, or has the same one and was added first. An entry that holds its keys is *active*, and any other is *waiting*.

| Call | What it does |
|-|-|
| `add(keys, priority, value)` | Adds an entry, and returns its `id` and the `changes`. |
| `remove(id)` | Removes an entry, and returns its `value`, whether it `was_active` and the `changes`. Returns none if it isn't in the map. |
| `get(key)`, `holder(key)` | The value, or the id, of the active entry that holds the key. |
| `blockers(id)` | Each `key` of the entry's that a stronger entry holds, with that `holder`. It's empty for an active entry. |
| `is_active(id)`, `has(id)` | Whether the entry holds its keys, and whether it's in the map at all. |
| `value_of(id)`, `keys_of(id)`, `priority_of(id)` | The entry's value, keys and priority, as they are now. |
| `ids()`, `size()` | All the entries, strongest first, and their number. |

- `changes.displaced` lists the entries that were active and now wait, and `changes.activated` those that are newly active. Both lists are strongest first. Act on the displaced ones first. A new entry is in `activated` if it got its keys, but a removed one is in neither list, so every listed id can be looked up.
- A value can be edited in place, through `get` or `value_of`. To change an entry's keys or priority, remove it and add it again, which makes it the newest.
- Use an id only with the map that returned it. Nothing checks this, and another map's id can find or remove the wrong entry. A copy of a map counts as another, for the ids that are returned after it's made.

## What a change costs
A waiting entry stands in line for one key that a stronger entry holds, and isn't looked at until that key comes free. Then the line is tried in order, only until someone takes the key. So a change visits the entries that it displaces or activates, and those that it tries and finds blocked on another key. Each visit costs at most a few hash lookups for each of the entry's keys, and a few searches of sorted lines.

- Entries that have been turned away by the same keys form a *crowd*, and only its strongest is tried. So if thousands of entries want a few keys that are held by turns, they soon form a few crowds, and the cost of a turn no longer depends on how many there are. Now and then an entry leaves its crowd and starts over, so a key that no longer matters doesn't keep crowds apart.
- The search for a blocked key resumes where it last ended. So an entry whose many keys come free one by one doesn't search them all each time. It does go through the keys that its crowd shares, which matters only if hundreds of entries share hundreds of keys.

The worst case is many entries that keep being turned away, each by a different set of keys, since each turn tries every crowd. NOTES.md has an example.

With a million entries, adding or removing one took up to about 3 µs on average in test/scale.stet, and a chain through all of them took under a second.

## What's proved
After any adds and removes (proved.stet, and the claims in multikey.stet):
- No two active entries share a key. An active entry holds all of its keys, and a waiting one holds none.
- The active entries are exactly those that you get by taking all entries by priority, then age, and skipping each that clashes with one already taken.
- Every waiting entry is blocked by an active one that outranks it. `blockers` names all of those and no others, in the order of the entry's keys.
- `changes` lists exactly the entries that were activated or displaced, once each and strongest first.
- A new entry has the keys, priority and value that it was given, and no add or remove loses another entry or alters its keys or value.
- A key that's named twice counts once, and keeps the place where it was first named.
- `ids()` lists every entry, strongest first, and `size()` is their number. No id is given out twice, even after its entry is removed.
- Replacing a value through `get` or `value_of` leaves alone the other values, every entry's keys, and which entries are active.
- A change tries another entry only if that was waiting for a key whose holder it removed or displaced, and tries none twice (`retry` in arbiter.stet).
- Every add and remove ends. No lookup or sum in the package's own code can fail, unless a counter passes 2^56 (proofs/types.stet).

The package is generic, and the proofs are checked for five pairs of key and value (proofs/types.stet): Ints, bytes with no value, texts, a tuple with a list, and a record that holds a variant with a value that can't be copied. They assume the claims of Stet's own collections.

If your program has any claim of its own, its release proves some of the package's claims again, for your types. That takes about fifteen seconds, and `proofs/found/` in your project then saves the search. It fails if your key is or holds a variant with just one case, such as `type Resource = room(Text)`, so use a record or add a second case. The package can't be used under `must not panic`.

These are only tested:
- How long a change takes, including how many of the entries that want a freed key are tried. For each of several shapes, some of them drawn at random, test/scale.stet compares the time for one large map with that for many small ones.
- That a program which adds the package can be released, and that the example above prints what it shows (test/users_release.sh).

The tests also compare the map, after every change, with a model that works everything out from scratch. They do that for Ints, texts, tuples and a user's own types.
