// Proves that a batch reports what its preview said, for proved.stet. None of this is compiled.

part of multikey

// A preview of one map says what the same steps report, on any map that answers like it.
internal proof fn a_preview_comes_true<K: Key + Copy + Owned, V: Owned>(
  asked: MultiKeyMap<K, V>,
  preview: Preview,
  steps: [Step<K, V>],
  before: MultiKeyMap<K, V>,
  after: MultiKeyMap<K, V>,
  changes: Changes,
) {
  require asked.foretells(preview, steps), before.answers_like(asked)
  require after.results_from(before, steps), after.differs_by(before, changes)
  claim asked.is_preview_of(preview, steps, changes)

  actual = Outcome { after: after.arbiter, changes }
  prove asked.has_outcome(steps, actual)
  prove every foretold: Outcome<K> {
    if asked.has_outcome(steps, foretold) { foretold.changes == changes }
  } by {
    outcomes_agree(asked, steps, foretold, actual)
  }
}

proof fn outcomes_agree<K: Key + Copy + Owned, V: Owned>(
  map: MultiKeyMap<K, V>,
  steps: [Step<K, V>],
  a: Outcome<K>,
  b: Outcome<K>,
) {
  require map.has_outcome(steps, a), map.has_outcome(steps, b)
  claim a.changes == b.changes

  arbitration.holders_agree(a.after, b.after)
  arbitration.rankings_agree(a.after, a.changes.displaced, b.changes.displaced)
  arbitration.rankings_agree(a.after, a.changes.activated, b.changes.activated)
  arbitration.rankings_agree(a.after, a.changes.rekeyed, b.changes.rekeyed)
}
