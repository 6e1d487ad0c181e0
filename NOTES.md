# Notes

## Open questions
SPEC.md leaves these open. Each says what the package does today.
- **Which way do priority and age run?** A higher number wins, and among equal priorities the entry that was added first wins. Waiting doesn't change an entry's age.
- **May an entry name no keys?** Yes. It clashes with nothing, so it's always active.
- **Is a waiting entry told what blocks it, or does it ask?** It asks, and the answer is always current. A change's report leaves out entries that only got a different blocker, since listing those would mean visiting entries outside the chain.
- **Should a map refuse another map's id?** It doesn't. An id is just a priority and a serial, so `desks.remove(id)` with an id from `rooms` silently removes the desk that has the same two. To refuse it, each map would need a name of its own, which the caller would pass to `new`, or else a grant to draw one at random.
- **How far must rule 7 go?** A change has to try some entries that turn out to be still blocked, and no method is known that keeps those few for every map. The package tries one entry for each crowd (README.md). That falls short of the rule when thousands of entries keep being turned away, each by a different set of keys. Each turn then takes time in proportion to their number. Say that 20,000 bookings each want one of 100 rooms and one of 100 projectors, and stronger entries take all the rooms and all the projectors by turns. A turn then takes about 4 ms, though no booking changes. It's also slow when very many entries want the same very many keys, which come free one by one. Freeing them all takes 2 s for 1,000 entries of 1,000 keys, and 14 s for 2,000 of 2,000.
- **How far must rule 9 go?** Two kinds of program can't be released:
  - One that has a claim of its own, and whose key is or holds a variant with just one case. Its release proves the package's claims again, and Stet's prover fails on even simple claims about such keys. The package could only avoid that by leaving its rules to tests.
  - One that says `must not panic`. Its release doesn't use the package's proofs that no lookup fails, and Stet's `sorted` has a panic of its own. `must only panic explicitly` works.

## Rules that must always hold
1. No key ever has two active holders.
2. An active entry holds all of its keys, and a waiting entry holds none.
3. The active entries are exactly those that you'd get by taking all entries by priority, then age, and skipping each that clashes with one already taken.
4. Every waiting entry is blocked by an active one that outranks it, and can find out which, and on what key.
5. A change reports exactly the entries that it activated or displaced, once each and strongest first.
6. An entry stays in the map, with its keys and its value, until it's removed.
7. A change follows only its own chain, however many other entries there are. The open question on this rule has the cases that are known to fall short.
8. A key that an entry names twice counts once. `keys_of` and `blockers` give keys in the order in which they were first named.
9. A program that adds the package can be released, whatever its keys and values are. The open question on this rule has the cases that are known to fall short.

## Other rules
- A priority can be any Int, including a negative one.
- `value_of`, `keys_of` and `blockers` return none for an entry that has been removed, and `is_active` returns false.
- An id prints as `#` and its `serial`, which is the number of entries that were added to its map before it. Ids sort strongest first.
