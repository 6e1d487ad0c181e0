# Notes

## Open questions
None.

## Rules that must always hold
A *change* is an add, a remove, an amendment, a batch or a rename.
1. No key ever has two active holders.
2. An active entry holds all of its keys, and a waiting entry holds none.
3. The active entries are exactly those that you'd get by taking all entries by current priority, then original age, and skipping each that clashes with one already taken.
4. Every waiting entry is blocked by an active one that outranks it, and can find out which, and on what key.
5. A change's report is exactly the difference between the map before it and after it: the entries that it displaced, activated or rekeyed, once each, and strongest first by the priorities after it.
6. An entry stays in the map, with its id, its age and its value, until it's removed. Only an amendment that names it changes its priority, and only that or a rename of one of its keys changes its keys.
7. A change or a preview follows only its own chains, however many other entries there are. An amendment that displaces and activates nobody is quick, even at the head of a long chain. A batch or a preview follows only the chains that lead from the map before it to the map after it, whatever the order of its steps. Entries that wait for the same keys cost about the same, in whatever order they named them.
8. A key that an entry names twice counts once. `keys_of` and `blockers` give keys in the order in which they were first named, in the add or in the latest amendment that gave keys. A renamed key keeps its place.
9. A program that adds the package can be released, whatever its keys and values are. Renaming a key never stops it from being released.
10. A batch leaves the map as its steps would singly, in order, or else is refused as a whole.
11. A preview says exactly what applying the batch would report.
12. A preview or a refused batch leaves no trace: every later answer, and every later id, is as if it had never been asked.
13. After a key is renamed to another, no entry needs the old one, and every entry that needed it needs the new one.
14. A rename adds no entry and loses none, and changes no entry's id, value, priority or age.
15. A batch's or a preview's memory doesn't grow with its steps times keys that those steps don't give.

### Their limits
The owner has accepted these.
- **Slow shapes (rule 7).** A change has to try some entries that turn out to be still blocked, and no method is known that keeps those few for every map. The package tries one entry for each crowd (README.md). That falls short of the rule when thousands of entries keep being turned away, each by a different set of keys. Each turn then takes time in proportion to their number. Say that 20,000 bookings each want one of 100 rooms and one of 100 projectors, and stronger entries take all the rooms and all the projectors by turns. A turn then takes about 4 ms, though no booking changes. It's also slow when very many entries want the same very many keys, which come free one by one. Freeing them all takes 2 s for 1,000 entries of 1,000 keys, and 14 s for 2,000 of 2,000.
- **A rename (rule 7)** reads every entry's keys once, to find those that need the old key. An index of who needs each key made the other calls 15% to 40% slower.
- **Another map's id** isn't refused. An id is just a serial, so `desks.remove(id)` with an id from `rooms` silently removes the desk that has the same one.
- **Releases (rule 9).** Two kinds of program can't be released:
  - One that has a claim of its own, and whose key is or holds a variant with just one case. Its release proves the package's claims again, and Stet's prover fails on even simple claims about such keys. The package could only avoid that by leaving its rules to tests.
  - One that says `must not panic`. Its release doesn't use the package's proofs that no lookup fails, and Stet's `sorted` has a panic of its own. `must only panic explicitly` works.

## Other rules
- A priority can be any Int, including a negative one. Waiting doesn't change an entry's age.
- An entry may name no keys. It clashes with nothing, so it's always active.
- A waiting entry asks what blocks it, and the answer is always current. A report leaves out entries that only got a different blocker.
- `value_of`, `keys_of`, `priority_of` and `blockers` return none for an entry that has been removed, and `is_active` returns false.
- An id prints as `#` and its `serial`, which is the number of entries that were added to its map before it. Ids sort oldest first.
- An entry that needed both keys of a rename, and stays active, is listed as rekeyed, since it lost the old key.
- An amendment that gives neither keys nor a priority changes nothing, and has an empty report. It still has to name an entry that's in the map.
