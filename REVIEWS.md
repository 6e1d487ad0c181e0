# Reviews

## 2027-01-09, at b912fb4 (after "Rename a key")
I found one bug, in releasing. I found no wrong answer, lost entry or panic.

### Bug: with some ordinary key types, a program that renames a key and has a claim of its own can't be released
**Input.** In a new project that has added the package, run `stet release` on this src/main.stet:

```stet
import local/multikey { MultiKeyMap }

type Number = Int where 1 <= it <= 999
data RoomId { number: Number }

fn minutes_in(hours: u8) -> Int {
  claim result >= 0

  Int(hours) * 60
}

fn main() {
  var bookings = MultiKeyMap<RoomId, Int>.new()
  _ = bookings.add([RoomId { number: 1 }], 1, minutes_in(2))
  Console.print("{bookings.rename(RoomId { number: 1 }, RoomId { number: 2 }).rekeyed}")
}
```

**The right answer.** It's released, and prints `[#0]`. Rule 9 in NOTES.md says that a program can be released whatever its keys and values are. Its two accepted limits are a key that holds a one-case variant, and `must not panic`, and this has neither. README.md even told users to use a record.

**What happened.** After 40 s, nothing was built: `release: FAILED: the claim at deps/local.multikey/rename.stet:96 isn't proved.` The same program fails with these keys too:

| Key | The claim that isn't proved |
|-|-|
| `data RoomId { number: Size }` | rename.stet:96 |
| The package's own `Id`, from another map | rename.stet:96 |
| `data RoomId { number: Size, hour: Size }` | rename.stet:118 |
| `()` | rename.stet:78, or arbiter.stet:286 in a program that also amends, previews, applies and removes |

The `Size` program is released if it loses either its claim or its rename. These keys are released with both: records of one `Int`, one `u32`, two `Int`s, two `u8`s, or a `Text` and a ranged Int, and a ranged Int by itself.

### For the owner to decide
README.md or NOTES.md names each of these, so I don't count them as bugs.
- **Renaming many keys takes minutes** (an open question in NOTES.md). With 100,000 entries, each needing a room and a desk of its own, named by texts, renaming every room took 81 s. Amending every entry to the same effect took 0.07 s.
- **A batch can take minutes to report nothing,** since it follows chains that its later steps undo. With 20,000 entries of one priority, where entry i needs keys i and i + 1, a batch that removes them all in the order of `ids()` took 50 s. In the opposite order it took 0.01 s. The time grows with the square of the size. The ticket for batches allows this, as the steps are about as slow singly.
- **A rename onto a key in use joins the two for good** (an open question in NOTES.md). A mistyped name can displace an entry, a rename can't be previewed, and renaming back doesn't part the keys. If only waiting entries needed the old key, the report is empty, so nothing shows that it happened.
- **The accepted limits** can still hurt. Another map's id removes the wrong entry, by the code and NOTES.md; I didn't run that. A key that's a one-case variant still can't be released in a program with a claim, and it took 6 minutes on a busy machine to say so.

### What I tried
- 480,000 random adds, removes, amendments, renames, batches and previews, from a separate program, against a model of my own. They had many ties, the largest and smallest priorities, empty and repeated keys, renames onto keys in use, and values that are none. The keys were Ints, optionals, Bools, `()`, odd texts, lists, arrays and a recursive variant. Every report, holder, list of keys and blocker agreed.
- Releases for about 35 choices of key and value, most of them both with and without a claim of the program's own. All of those without a claim were released.
- Times for 1,000 and 50,000 entries whose 3 or 12 keys are held by turns, mixed with amendments, previews and a moving queue. Once the crowds had formed, the larger map took at most about three times as long.
- Entries of 100,000 keys, and keys and priorities that are multiples of large powers of two. Neither was slow.
- Three million adds with removes, previews and renames among them, on 200 live entries. Memory stayed at 14 MB.
