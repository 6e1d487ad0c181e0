# Reviews

## 2027-01-09, at b912fb4 (after "Rename a key")
I found one bug, in releasing. I found no wrong answer, lost entry or panic.

### Bug: with some ordinary key types, a program that renames a key and has a claim of its own can't be released
**Input.** In a new project that has added the package, run `stet release` on this src/main.stet:

```stet
import local/multikey { MultiKeyMap }

type Number = Int where 1 <= it <= 999
data RoomId { number: Number }

fn minutes_in(hours: u8) -> Int {
  claim result >= 0

  Int(hours) * 60
}

fn main() {
  var bookings = MultiKeyMap<RoomId, Int>.new()
  _ = bookings.add([RoomId { number: 1 }], 1, minutes_in(2))
  Console.print("{bookings.rename(RoomId { number: 1 }, RoomId { number: 2 }).rekeyed}")
}
```

**The right answer.** It's released, and prints `[#0]`. Rule 9 in NOTES.md says that a program can be released whatever its keys and values are. Its two accepted limits are a key that holds a one-case variant, and `must not panic`, and this has neither. README.md even told users to use a record.

**What happened.** After 40 s, nothing was built: `release: FAILED: the claim at deps/local.multikey/rename.stet:96 isn't proved.` The same program fails with these keys too:

| Key | The claim that isn't proved |
|-|-|
| `data RoomId { number: Size }` | rename.stet:96 |
| The package's own `Id`, from another map | rename.stet:96 |
| `data RoomId { number: Size, hour: Size }` | rename.stet:118 |
| `()` | rename.stet:78, or arbiter.stet:286 in a program that also amends, previews, applies and removes |

The `Size` program is released if it loses either its claim or its rename. These keys are released with both: records of one `Int`, one `u32`, two `Int`s, two `u8`s, or a `Text` and a ranged Int, and a ranged Int by itself.

### For the owner to decide
README.md or NOTES.md names each of these, so I don't count them as bugs.
- **Renaming many keys takes minutes** (an open question in NOTES.md). With 100,000 entries, each needing a room and a desk of its own, named by texts, renaming every room took 81 s. Amending every entry to the same effect took 0.07 s.
- **A batch can take minutes to report nothing,** since it follows chains that its later steps undo. With 20,000 entries of one priority, where entry i needs keys i and i + 1, a batch that removes them all in the order of `ids()` took 50 s. In the opposite order it took 0.01 s. The time grows with the square of the size. The ticket for batches allows this, as the steps are about as slow singly.
- **A rename onto a key in use joins the two for good** (an open question in NOTES.md). A mistyped name can displace an entry, a rename can't be previewed, and renaming back doesn't part the keys. If only waiting entries needed the old key, the report is empty, so nothing shows that it happened.
- **The accepted limits** can still hurt. Another map's id removes the wrong entry, by the code and NOTES.md; I didn't run that. A key that's a one-case variant still can't be released in a program with a claim, and it took 6 minutes on a busy machine to say so.

### What I tried
- 480,000 random adds, removes, amendments, renames, batches and previews, from a separate program, against a model of my own. They had many ties, the largest and smallest priorities, empty and repeated keys, renames onto keys in use, and values that are none. The keys were Ints, optionals, Bools, `()`, odd texts, lists, arrays and a recursive variant. Every report, holder, list of keys and blocker agreed.
- Releases for about 35 choices of key and value, most of them both with and without a claim of the program's own. All of those without a claim were released.
- Times for 1,000 and 50,000 entries whose 3 or 12 keys are held by turns, mixed with amendments, previews and a moving queue. Once the crowds had formed, the larger map took at most about three times as long.
- Entries of 100,000 keys, and keys and priorities that are multiples of large powers of two. Neither was slow.
- Three million adds with removes, previews and renames among them, on 200 live entries. Memory stayed at 14 MB.

## 2027-01-09, at d14473b (a second look at the same code)
I found one new bug, in speed, and more keys for the bug above, which is still open. I found no wrong answer, lost entry or panic.

### Bug: changes stay slow when many entries wait for the very same keys, named in different orders
**Input.** 20,000 entries all need the same 20 keys. Stronger entries hold four of those at a time, by turns, so none of the 20,000 ever changes. Build this with `stet build`, in a project that has added the package:

```stet
import local/multikey { Changes, MultiKeyMap }
import random

fn main() {
  var map = MultiKeyMap<Int, ()>.new(), rng = random.new(1)
  var holders = List.filled_by(4, key => map.add([key], 1, ()).id)
  var keys = List.filled_by(20, key => key)
  for _ in 0..20_000 {
    rng.shuffle(edit keys)
    _ = map.add(keys, 0, ())
  }

  for turn in 0..100_000 {
    var key = rng.below(20)
    while map.holder(key) is not none { key = rng.below(20) }
    leaver = replace(edit holders[turn % 4], map.add([key], 1, ()).id)
    if map.remove(leaver)?.changes != Changes {} { panic("something changed") }
  }
}
```

**The right answer.** It ends in seconds. By rule 7 in NOTES.md, a change follows only its own chain, however many other entries there are, and no turn here displaces or returns anyone. The accepted limit is for entries that are turned away "each by a different set of keys". These all need one set, and have the same blockers at every moment. README.md says that entries which have been turned away by the same keys form a crowd, of which only one is tried.

**What happened.** I stopped it after 400 s. Without the `shuffle` line it took 5 s. A turn's cost grows in proportion to the waiting entries, and in a like run it hadn't fallen after 100,000 turns.

| Keys | Waiting entries | Time |
|-|-|-|
| 20 | 1,000 | 13 s |
| 20 | 5,000 | 68 s |
| 20 | 20,000 | over 400 s |
| 16 | 20,000 | 94 s |
| 12 | 20,000 | 10 s |
| 8 | 20,000 | 1.3 s |

With 20 keys and only one held at a time, as in test/scale.stet, a turn soon takes under 10 µs, even for 50,000 entries.

### Bug: more key types can't be released, and README.md doesn't warn of them
**Input.** The program in the first review, with one of these as its key. It has a claim of its own, and calls `rename`.

| Key | The claim that isn't proved |
|-|-|
| `data Room { name: Name }`, with `type Name = Text where 1 <= it.size <= 80` | rename.stet:96 |
| `type Room = distinct Text where it.size > 0` | rename.stet:96 |
| `type Room = distinct Int where it >= 1` | rename.stet:96 |
| `(Size, Size)` | rename.stet:118 |

**The right answer.** It's released, and prints `[#0]`, by rule 9. None of these is an accepted limit.

**What happened.** `release: FAILED: the claim at deps/local.multikey/rename.stet:96 isn't proved`, or 118. README.md names only records of ranged Ints and `()`, but a checked name, a checked number and a tuple fail too. `distinct Text` and `distinct Int` without a `where` are released, and so is `Name` by itself. The second key is released in a program that has no claim, or no rename.

### For the owner to decide
- **Another map's id removes the wrong entry,** as NOTES.md says. I ran it this time: the call returned the other entry's value, and left its map empty.
- **A batch's memory grows with its steps times the keys of the entries that they name.** One that only amends the priority of a 10,000-key entry, 5,000 times, took 383 MB. The same calls made singly took 13 MB. README.md gives only a batch's time.
- **An entry that waits for very many keys slows the changes that it waits on.** With one that needs 100,000 keys, and a stronger entry on one of them at a time, a turn took about 80 µs. With 50 that need 10,000 keys, it took about 350 µs. README.md allows a lookup for each of a tried entry's keys.

### What I tried
- Times for entries that share 8 to 100 keys, with 1 to 32 of those held at once, for up to a million turns. Where all 20,000 entries name their 20 keys in one order, 100,000 turns go from 5 s to 11 s, and then stay there.
- About 70,000 random calls of every kind against a model of my own, on maps of 30 and 600 entries that mostly wait, with priorities at the ends of Int and around 2^53. Over 40,000 of them ran as JavaScript too. Every report, holder and list of keys agreed.
- A library that wraps the package, released for JavaScript, Wasm and Python. I called the first two, and they answered rightly.
- Fifty tasks that share one map, a map whose values hold functions and other maps, and a copy of a map that's then renamed in.
- Releases with a claim, for keys that are dates, moments, durations, Decimals, UUIDs, table cases, Frozen texts, i128s, shortcuts and records with a `where`. Also a release under three `must` lines, and one whose claims rely on the package's. All were released.
- A million entries in one line, amended and removed at random or weakest first, a preview and a refused batch of a million steps, and renames in a map that had shrunk from a million entries. None took over 5 s or about 300 MB.
