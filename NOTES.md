# Notes

## Open questions
None.

## Rules that must always hold
A *change* is an add, a remove, an amendment, a batch or a rename. The owner has accepted the exceptions that README.md lists under "Limits".
1. No key ever has two active holders.
2. An active entry holds all of its keys, and a waiting entry holds none.
3. The active entries are exactly those that you'd get by taking all entries by current priority, then original age, and skipping each that clashes with one already taken.
4. Every waiting entry is blocked by an active one that outranks it, and can find out which, and on what key, as things stand now.
5. A change's report is exactly the difference between the map before it and after it: the entries that it displaced, activated or rekeyed, once each, and strongest first by the priorities after it.
6. An entry is in the map from its add until it's removed, with the same id, age and value. Only an amendment that names it changes its priority, and only that or a rename of one of its keys changes its keys.
7. A key that an entry names twice counts once. `keys_of` and `blockers` give keys in the order in which they were first named, in the add or in the latest amendment that gave keys.
8. After a key is renamed to another, no entry needs the old one, and every entry that needed it has the new one in its place.
9. A batch leaves the map as its steps would singly, in order, or else is refused as a whole.
10. A preview says exactly what applying the batch would report. Neither it nor a refused batch leaves a trace: every later answer, and every later id, is as if it had never been asked.
11. A change or a preview follows only the chains that lead from the map before it to the map after it, however many other entries there are. So the order of a batch's steps doesn't matter to its cost, and an amendment that displaces and activates nobody is quick, even at the head of a long chain.
12. Entries that wait for the same keys cost about the same, in whatever order they named them.
13. A batch's or a preview's memory doesn't grow with its steps times keys that those steps don't give.
14. A program that adds the package can be released, whatever its keys and values are, and whether or not it renames a key.

## Other rules
- A priority can be any Int, including a negative one.
- An entry may name no keys. It clashes with nothing, so it's always active.
- A report leaves out entries that only got a different blocker.
- `value_of`, `keys_of`, `priority_of` and `blockers` return none for an entry that has been removed, and `is_active` returns false.
- An id prints as `#` and its `serial`, which is the number of entries that were added to its map before it.
- An amendment that gives neither keys nor a priority has an empty report. It still has to name an entry that's in the map.
