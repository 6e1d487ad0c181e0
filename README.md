# multikey
This package is a map in which each entry holds a whole set of keys or none of them. It's for things that are useless by halves, such as a plug-in that needs three shortcuts together, or a booking that needs a room and a projector. When two entries want the same key, the stronger one gets it. The weaker one gives up all of its keys and waits, and returns by itself when they come free.

## Getting started
Add the package to your program with `stet add DIR local/multikey`, where DIR is this folder. Then add each entry with its keys, a priority and a value, and look it up by any key that it holds. Every change reports which entries gained or lost their keys, so that you can act on that.

```stet
import local/multikey { MultiKeyMap, Step }

fn main() {
  var bookings = MultiKeyMap<Text, Text>.new()
  talk = bookings.add(["room", "projector"], 2, "talk").id
  film = bookings.add(["projector"], 1, "film").id  // This waits for the projector.

  // The exam takes the room, so the talk gives up the projector too, and the film gets it.
  exam = bookings.add(["room"], 3, "exam")
  Console.print("{exam.changes.displaced == [talk]}")           // true
  Console.print("{exam.changes.activated == [exam.id, film]}")  // true
  Console.print(bookings.get("projector") else "free")          // film
  for blocker in bookings.blockers(talk) else [] {
    Console.print("the talk needs the {blocker.key}")           // the talk needs the room
  }

  _ = bookings.remove(exam.id)
  Console.print(bookings.get("projector") else "free")          // talk

  // The talk moves to the hall, and keeps its id and its age.
  moved = bookings.amend(talk, keys: ["hall", "projector"])
  Console.print("{moved?.rekeyed == [talk]}")                   // true

  // Ask what replacing it with a party would do, and then do that.
  steps: List<Step<Text, Text>> = [:remove(talk), :add(["hall"], 0, "party")]
  preview = bookings.preview(steps)
  Console.print("{preview.activated == [:existing(film), :added(1)]}")    // true
  applied = bookings.apply(steps)
  Console.print("{applied.changes.activated == [film, applied.ids[0]]}")  // true
}
```

The demo is a longer program, an editor whose plug-ins compete for shortcuts, which acts on each change that's reported. To see it, run `stet run demo/main.stet` in this folder.

## The calls
A `MultiKeyMap<K, V>` has keys of any type that a Map's could be, as long as they're owned and can be copied, and a value for each entry. One entry *outranks* another if it has the higher priority, or has the same one and was added first. An entry that holds its keys is *active*, and any other is *waiting*.

| Call | What it does |
|-|-|
| `add(keys, priority, value)` | Adds an entry, and returns its `id` and the `changes`. |
| `remove(id)` | Removes an entry, and returns its `value`, whether it `was_active` and the `changes`. Returns none if it isn't in the map. |
| `amend(id, keys: …, priority: …)` | Gives an entry new keys, a new priority or both, and returns the changes. It keeps its id, its value, its age and whatever isn't given. Returns none if it isn't in the map. |
| `rename(old_key, new_key)` | Has every entry that needs the old key, active or waiting, need the new one in its place, and returns the changes. See below. |
| `apply(steps)`, `preview(steps)` | Makes several changes as one, or says what that would do. See below. |
| `get(key)`, `holder(key)` | The value, or the id, of the active entry that holds the key. |
| `blockers(id)` | Each `key` of the entry's that a stronger entry holds, with that `holder`. It's empty for an active entry. |
| `is_active(id)`, `has(id)` | Whether the entry holds its keys, and whether it's in the map at all. |
| `value_of(id)`, `keys_of(id)`, `priority_of(id)` | The entry's value, keys and priority, as they are now. |
| `ids()`, `size()` | All the entries, strongest first, and their number. |

A value can be edited in place, through `get` or `value_of`. Ids sort oldest first.

## What a change reports
The `changes` have three lists of ids. Each is strongest first, by the priorities after the change.
- `displaced` lists the entries that were active and now wait.
- `activated` lists those that are newly active. That includes a new entry, if it got its keys.
- `rekeyed` lists those that stayed active, and now hold a different set of keys.

A removed entry is in none of the three, so every listed id can be looked up. When you act on a report, have the displaced and the rekeyed give up their old keys before anyone takes new ones.

## Renaming a key
`rename(old_key, new_key)` puts the new key where the old one was in each entry's list of keys. Entries keep their ids, values, priorities, ages and other keys. The old key's holder is `rekeyed` if it stays active, and an entry that waits both before and after isn't listed. The old name isn't remembered. Renaming a key that no entry needs, or a key to itself, changes nothing. A rename can't be a step of a batch, so it can't be previewed.

If some entry needs the new key already, **the two keys become one.** If they had different holders, the weaker is displaced, and that can set off a chain. An entry that needed both has the key once, at the earlier of its two places. Renaming the key back doesn't part them. To swap two names, go by way of a third that nobody needs.

## Batches and previews
A batch is a list of steps. A `Step<K, V>` is `:add(keys, priority, value)`, `:remove(id)` or `:amend(id, keys, priority)`, where `none` keeps the keys or the priority. A remove or an amendment has to name an entry that was in the map before the batch, and that no earlier step removes. A step's number is its index in the list, so the first is 0.

`apply(steps)` leaves the map as if the steps were made singly, in order. It returns:
- `ids`, the new entries' ids, in the order of their steps;
- `removed`, each removed entry's `value` and whether it `was_active` before the batch, in the order of their steps;
- `changes`, which compares the map before the batch with the map after it.

If a step is at fault, it does nothing, and fails with `Refused { step, values }`. That has the first such step, and the values of all the batch's adds, in order.

`preview(steps)` only borrows the steps, so you can apply them afterward, even if their values can't be copied. It returns the three lists that `apply` would report now, or fails with `BadStep { step }`. Each item of its `activated` is `:existing(id)`, or `:added(step)` for a new entry. The other two lists can't have new entries, so they hold plain ids. A preview makes the change and undoes it, so it needs a map that you can edit, but it changes no later answer or id.

## What a change costs
One change can set off a *chain* of displacements and returns. It takes time for the entries in that chain, and for any that it tries to bring back and finds still blocked, but not for the rest of the map. Each of those costs a few hash lookups for each of its keys, and a few searches of sorted sets. As a rough guide, an add or a remove takes a few microseconds in a map of a million entries, and a chain through all of them takes under a second.

| Call | What it costs |
|-|-|
| `add`, `remove` | One chain. |
| `amend` | One chain, which is often much shorter than those of a remove and an add. |
| `apply` | Its steps and one chain, with nothing spent on what its later steps undo. If the steps set off no chains, it takes about twice as long as they would singly. |
| `preview` | The same, and the chain that leads back. If the steps set off no chains, it takes about three times as long as they would singly. |
| `rename` | A read of every entry's keys, and one chain. |
| `ids` | A sort of all the entries. |
| `blockers` | A few hash lookups for each of the entry's keys. |
| The other lookups | A few hash lookups at most. |

The order in which entries named their keys makes little difference to the time. A waiting entry that has been tried and found still blocked may keep a second copy of its keys. A batch or a preview takes memory for its steps, the keys that they give and the entries in its chain. It keeps no copy of the keys that an entry already has, however often it names that entry.

## Limits
### Shapes that are slow
Thousands of entries can cheaply wait for the same few keys, even while stronger entries hold those by turns. These shapes cost more:
- **Many entries keep being turned away, each by a different set of keys.** Every turn then takes time in proportion to their number, and no method is known that avoids this for every map. Say that 20,000 bookings each want one of 100 rooms and one of 100 projectors, and stronger entries take all the rooms and all the projectors by turns. A turn then takes milliseconds, though no booking changes.
- **Entries that wait for many of the same keys keep coming and going.** This is a milder form of that. With thousands of entries that share about 20 keys, expect tens of microseconds for each turn.
- **Hundreds of entries want the same hundreds of keys, which come free one by one.** Freeing them all takes seconds for 1,000 entries of 1,000 keys, and about seven times as long for twice as many of each.
- **Many keys are renamed in a large map.** Each rename reads every entry, which takes milliseconds for a million of them. If you know which entries need the keys, amend those instead.

### An id from another map
Use an id only with the map that returned it. An id is just a serial, so `desks.remove(id)` with an id from `rooms` silently removes the desk that has the same one. A copy of a map counts as another, for the ids that are returned after it's made.

### Releasing a program
If your program has any claim of its own, its release proves some of the package's claims again, for your types. That takes about half a minute, and `proofs/found/` in your project then saves the search. No test can try every type, so try a release early. Two kinds of program are known not to release:
- **One that has a claim of its own, and whose key is or holds a variant with just one case,** such as `type Resource = room(Text)`. Stet's prover fails on even simple claims about such keys, and the package could only avoid that by leaving its rules to tests. Use a record, or add a second case.
- **One that says `must not panic`.** Its release doesn't use the package's proofs that no lookup fails, and Stet's `sorted` has a panic of its own. You can say `must only panic explicitly`.

## What's proved
These rules hold after any adds, removes, amendments, renames, batches and previews. They're stated in proved.stet, and in the claims of multikey.stet, rename.stet, batch.stet and preview.stet.
- No two active entries share a key. An active entry holds all of its keys, and a waiting one holds none.
- The active entries are exactly those that you get by taking all entries by current priority, then original age, and skipping each that clashes with one already taken.
- Every waiting entry is blocked by an active one that outranks it. `blockers` names all of those and no others, in the order of the entry's keys.
- `changes` lists exactly the entries that were activated, displaced or rekeyed between the start of the call and its end, once each and strongest first.
- A new entry has the keys, priority and value that it was given, and no add, remove, amendment or batch loses an entry that it doesn't name, or alters its keys, priority or value.
- An amended entry has the keys and priority that it was given, and keeps the rest.
- After a key is renamed to another, no entry needs the old one. Each entry that needed it has the new one in its place, or at the earlier of the two places if it needed both. No other key changes.
- A rename adds no entry and loses none, and changes no id, value, priority or age, or the next id. If no entry needed the new key, it displaces and activates nobody.
- After a batch, each entry has the keys and priority that the last step to give any gave it, and its own value. The batch returns the right ids and removed entries, in order.
- A batch or a preview is refused just when a step is at fault, and names the first.
- If nothing changes in between, applying a batch reports exactly what its preview said, or is refused at the same step.
- A refused batch changes nothing. A preview leaves every entry's keys, priority and value, which entries are active, each key's holder and the next id as they were.
- A key that's named twice counts once, and keeps the place where it was first named.
- `ids()` lists every entry, strongest first, and `size()` is their number. No id is given out twice, even after its entry is removed.
- Replacing a value through `get` or `value_of` leaves alone the other values, every entry's keys, and which entries are active.
- A chain tries to bring back a waiting entry only if it has removed, amended or displaced the holder of the key that the entry was in line for. It tries no entry twice (`retry` in arbiter.stet).
- Every add, remove, amendment, rename, batch and preview ends. No lookup or sum in the package's own code can fail, unless a counter passes 2^56 (proofs/types.stet).

The package is generic, and the proofs are checked for six pairs of key and value (proofs/types.stet): `<Int, Int>`, `<u8, ()>`, `<Text, Text>`, `<(Text, Int), List<u8>>`, a record of one size as the key, and a record of several fields as the key with a value that can't be copied. They assume the claims of Stet's own collections.

## What's only tested
- A refused batch gives back the values of its adds, and a refusal prints which step was at fault.
- The time for a change or a preview isn't in proportion to the size of the map, apart from the shapes under "Limits". That covers how many of the entries that want a freed key are tried, and that a whole batch or rename is one chain. test/scale.stet times many shapes, some of them drawn at random.
- The order in which keys were named at most doubles the time (test/naming_order.stet).
- A batch's or a preview's memory doesn't grow with its steps times keys that those steps don't give (test/batch_memory.stet).
- A program that adds the package can be released, and the example above prints what it shows (test/users_release.sh). slow/key_types.sh tries 21 types of key, in programs that have claims of their own and rename a key.

The tests also compare the map, after every change and preview, with a model that works everything out from scratch. They do that for Ints, texts, tuples and a user's own types.

## Working on the package
NOTES.md has the rules that must always hold. After you edit the code, run `stet prove --thorough` and then `stet test --thorough --scripts`. If you've changed a proof, run slow/key_types.sh too.

| To see | Start with |
|-|-|
| The public calls, and what they claim | multikey.stet, batch.stet, preview.stet and rename.stet |
| How a call is carried out and reported | revision.stet and arbiter_revisions.stet |
| The chain that decides who holds what | arbiter.stet |
| The guesses that affect only speed | arbiter_guesses.stet |
| Worked examples, and the comparison with the model | tests/ |
| The scripts that check time, memory and releases | test/ |
