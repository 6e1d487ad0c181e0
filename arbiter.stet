// Decides which entries hold which keys.
//
// A waiting entry stands in the line of just one key, which a stronger entry holds. Until that key
// comes free the entry can't return, so nothing looks at it. When a key does come free, its line is
// called one entry at a time, and only until somebody takes the key. Entries that are turned
// away by the same keys form a crowd, which is tried and moved as one.
//
// A decision can only affect weaker entries. So a chain decides its entries strongest first, and
// never has to undo a decision. An amended entry gives up its keys, and is decided again when the
// chain gets to its new rank, so nobody weaker can take them in between.
//
// Where an entry waits makes no difference to any answer, as long as it's for a key that blocks it.
// So that choice is left to the `guess_` methods of arbiter_guesses.stet, which affect only speed.

part arbiter_guesses, arbiter_invariants, arbiter_plans

import ./entry { Entry }
import ./id { Id }
import ./key_order { KeyOrder }
import ./needs { Needs }
import ./rank { Rank, is_ranked, make_rank, top_rank }
import ./rank_queue { RankQueue }
import ./waiting_room { WaitingRoom }

pub type Arbiter<K: Key + Copy + Owned> {
  entries: Map<Id, Entry<K>>,
  holders: Map<K, Rank>,
  waiting: WaitingRoom<K>,
  // Only the guesses go by this.
  order: KeyOrder<K>,
}

// The net effect of a change. Each list is strongest first, by the priorities after the change. No
// entry is listed twice, and each that's listed is in the map.
pub data Changes {
  // Entries that were active and are now waiting.
  displaced: List<Id> = [],
  // Entries that are now active and weren't before. A new entry can be one.
  activated: List<Id> = [],
  // Entries that were active, still are, and now hold a different set of keys.
  rekeyed: List<Id> = [],
}

// Where an entry was before a chain took it out.
type Standing<K: Key + Copy + Owned> = absent | active | waiting_for(K)

// One chain of displacements and returns: what it has done, and what's left to do.
type Chain<K: Key + Copy + Owned> {
  displaced: List<Rank> = [],
  activated: List<Rank> = [],
  // Keys that may be free, and whose first in line hasn't been called yet.
  loose_keys: List<K> = [],
  // Entries that have been called, and are waiting to be decided.
  called: RankQueue = RankQueue.new(),
  // How things stood when the chain began.
  before: ProofOnly<Arbiter<K>>,
  // The entries that are being added, amended or removed.
  subjects: ProofOnly<List<Id>>,
  // The rank that the chain has got to. Entries that outrank it won't change again.
  latest: Rank = top_rank(),
}

pub fn Arbiter.new() -> Arbiter<K> {
  claim result.is_settled() and every id: Id { not result.has(id) }

  Arbiter { entries: Map(), holders: Map(), waiting: WaitingRoom.new(), order: KeyOrder.new() }
}

pub fn Arbiter.holder(self, key: K) -> Rank? { try @holders.get(key) }

// Returns a key's holder if it outranks the given entry.
pub fn Arbiter.stronger_holder(self, key: K, rank: Rank) -> Rank? {
  if is_held_against(@holders, key, rank) { @holder(key) } else { none }
}

fn is_held_against<K: Key>(holders: Map<K, Rank>, key: K, rank: Rank) -> Bool {
  holders.get(key) is some(holder) and holder < rank
}

pub fn Arbiter.has(self, id: Id) -> Bool { @entries.has(id) }

pub fn Arbiter.keys_of(self, id: Id) -> [K]? { (try @entries.get(id)).needs.keys[..] }

pub fn Arbiter.priority_of(self, id: Id) -> Int? { @entries.get(id)?.needs.priority }

pub fn Arbiter.rank_of(self, id: Id) -> Rank? { make_rank(try @priority_of(id), id) }

pub fn Arbiter.is_active(self, id: Id) -> Bool {
  @rank_of(id) is some(rank) and not @waiting.has(rank)
}

// Lists the entries that need a key. This reads every entry, since an index made the other calls
// 15% to 40% slower. A key's line isn't enough, as an entry may be waiting for another of its keys.
pub fn Arbiter.needing(self, key: K) -> List<Id> {
  claim result.all_distinct(id => id)
  claim every id: Id {
    result.has(id) == (@keys_of(id) is some(keys) and keys.has(key))
  }

  @entries.filter_map((id, entry) => if entry.needs.keys.has(key) { id } else { none })
}

// Whether an entry is active, and holds a different set of keys from these.
pub fn Arbiter.holds_other_than(self, id: Id, keys: [K]) -> Bool {
  claim result == (@is_active(id) and @keys_of(id) is some(held) and not is_same_set(held, keys))

  held = @keys_of(id) else return false
  @is_active(id) and held != keys and Set.of(held) != Set.of(keys)
}

// Lists those of the given entries that are here, strongest first.
internal fn Arbiter.ranked(self, ids: [Id]) -> List<Id> {
  proved require ids.all_distinct(id => id)
  claim @is_ranked(result) and every id: Id { result.has(id) == (ids.has(id) and @has(id)) }

  var ranks = ids.filter_map(id => @rank_of(id))
  ranks.sort()
  @ids_of(ranks)
}

fn Arbiter.ids_of(self, ranks: [Rank]) -> List<Id> {
  proved require is_ranked(ranks) and every rank in ranks { @has_rank(rank) }
  claim @is_ranked(result) and result.size == ranks.size
  claim every id: Id {
    result.has(id) == (@rank_of(id) is some(rank) and ranks.has(rank))
  }

  ranks.map(rank => rank.id)
}

// Gives an entry new needs. None means that it isn't here, so this adds, amends and removes. It's
// `revise` for just one entry, without the cost of a plan.
internal fn Arbiter.put(edit self, id: Id, take needs: Needs<K>?) -> Changes {
  proved require @is_settled()
  claim @is_settled() and @differs_by(old self, result)
  claim @has_needs(id, old needs)
  claim every other: Id { other == id or @has_kept(old self, other) }

  var chain = @start_chain(proof_only([id]))
  (previous, standing) = @withdraw(id, edit chain)
  if take needs is some(next) {
    @follow(edit chain, until: make_rank(next.priority, id))
    @enter(id, next, standing, edit chain)
  }

  @follow(edit chain)
  var changes = @report(chain)
  if standing is :active and previous is some(held) and @holds_other_than(id, held.keys) {
    changes.rekeyed.push(id)
  }

  changes
}

fn Arbiter.start_chain(self, subjects: ProofOnly<List<Id>>) -> Chain<K> {
  proved require @is_settled()
  claim @is_withdrawing(result) and identical(result.before, self) and result.subjects == subjects

  Chain { before: proof_only(self), subjects }
}

// Takes an entry out, if it's here. Returns its needs, and where it was.
fn Arbiter.withdraw(edit self, id: Id, edit chain: Chain<K>) -> (Needs<K>?, Standing<K>) {
  proved require @is_withdrawing(chain) and @has_kept(chain.before, id)
  claim @is_withdrawing(chain)
  claim (old self).has_needs(id, result.0) and (result.1 is :active) == chain.before.is_active(id)
  claim not @has(id) and every other: Id { other == id or @has_kept(old self, other) }
  claim identical(chain, Chain { ..old chain, loose_keys: chain.loose_keys })

  entry = @entries.swap_remove(id) else return (none, :absent)
  needs = entry.into_needs(edit @order)
  if @waiting.leave(make_rank(needs.priority, id)) is some(key) {
    return (needs, :waiting_for(key))
  }

  release(edit @holders, needs.keys, @waiting, edit chain.loose_keys)
  (needs, :active)
}

// Puts an entry in and decides it, once the chain has decided all that outrank it.
fn Arbiter.enter(
  edit self,
  id: Id,
  take needs: Needs<K>,
  standing: Standing<K>,
  edit chain: Chain<K>,
) {
  proved require chain.subjects.has(id)
    and not @has(id)
    and (standing is :active) == chain.before.is_active(id)
  proved require @has_followed(chain, make_rank(needs.priority, id))
  claim @is_mid_chain(chain) and @is_decided(chain, chain.latest)
  claim @has_needs(id, old needs) and every other: Id { other == id or @has_kept(old self, other) }
  claim chain.latest == make_rank(old needs.priority, id) and chain.has_same_start(old chain)

  rank = make_rank(needs.priority, id)
  was_active = standing is :active
  chain.latest = rank
  @entries[id] = Entry.new(needs)
  key = @blocked_key(rank) else return @activate(rank, edit chain, was_active)
  @waiting.join(rank, @guess_line(rank, key, standing))
  if was_active { chain.displaced.push(rank) }
}

// Decides each entry that the chain reaches, strongest first, or just those that outrank `until`.
fn Arbiter.follow(edit self, edit chain: Chain<K>, until: Rank? = none) {
  proved require @is_mid_chain(chain) and @is_decided(chain, chain.latest)
  proved require if until is some(limit) { chain.latest <= limit }
  claim @has_followed(chain, until)
  claim @has_same_entries(old self) and chain.has_same_start(old chain)

  // A user's release doesn't use the claims, so it needs this, and its test, to see the loop end.
  var reached = chain.latest
  loop {
    // Each turn starts with every entry decided, and ends at a weaker one than the last.
    invariant @is_mid_chain(chain) and @is_decided(chain, chain.latest)
    invariant reached == chain.latest
    decreases (reached.priority() - Int.min_value(), Int.max_value() - reached.id.serial)

    @call_lines(edit chain)
    rank = chain.called.first() else break
    if until is some(limit) and limit < rank { break }

    if rank <= reached { never }
    reached = rank
    @retry(rank, edit chain)
  }
}

// Lists the entries that a finished chain has displaced and activated.
fn Arbiter.report(self, take chain: Chain<K>) -> Changes {
  proved require @has_followed(chain, none)
  claim @is_settled() and @has_switched((old chain).before, result) and result.rekeyed.is_empty()

  chain.displaced.sort()
  Changes { displaced: @ids_of(chain.displaced), activated: @ids_of(chain.activated) }
}

// Calls the first in line for each loose key that's still free.
fn Arbiter.call_lines(self, edit chain: Chain<K>) {
  proved require @is_mid_chain(chain) and @is_decided(chain, chain.latest)
  claim @is_mid_chain(chain)
  claim identical(chain, Chain { ..old chain, loose_keys: [], called: chain.called })

  for at, key in chain.loose_keys {
    invariant @has_called_rightly(chain)
    invariant @has_called_all(chain.called, chain.loose_keys[at..])

    if not @holders.has(key) and @waiting.first(key) is some(rank) { chain.called.add(rank) }
  }

  chain.loose_keys.clear()
}

// Gives an entry that's been called all of its keys, or has it wait again.
fn Arbiter.retry(edit self, rank: Rank, edit chain: Chain<K>) {
  proved require @is_mid_chain(chain) and @is_decided(chain, chain.latest)
  proved require chain.loose_keys.is_empty() and chain.called.first() == rank

  // A chain tries only the entries that were waiting for a key which it has freed, once each.
  proved require @is_reached(chain, rank) and chain.latest < rank
  claim @is_mid_chain(chain) and @is_decided(chain, rank)
  claim @has_same_entries(old self)
  claim chain.latest == rank and chain.has_same_start(old chain)

  chain.called.remove(rank)
  chain.latest = rank
  shared = @waiting.shared_keys(rank) else []
  awaited = @waiting.leave(rank) else never

  // If this entry doesn't take the key that it was waiting for, the next in line has a turn.
  chain.loose_keys.push(awaited)
  blocked = @guess_blocked_key(rank, shared) else @blocked_key(rank)
  key = blocked else return @activate(rank, edit chain)
  match @guess_crowd(rank, shared, awaited, key) {
    some(crowd) => @wait_in_crowd(rank, crowd.shared, crowd.key, edit chain)
    none => @waiting.join(rank, key)
  }
}

fn Arbiter.wait_in_crowd(edit self, rank: Rank, shared: List<K>, key: K, edit chain: Chain<K>) {
  proved require rank == chain.latest and @is_mid_chain(chain) and @is_undecided(chain)
  proved require not chain.before.is_active(rank.id)
  proved require every other: K { @holder(other) != rank }
  proved require every other in shared { @wants(rank, other) }
  proved require shared.has(key) and @stronger_holder(key, rank) is not none
  claim @is_mid_chain(chain) and @is_decided(chain, rank)
  claim identical(@entries, old @entries)
  claim identical(chain, Chain { ..old chain, loose_keys: chain.loose_keys })

  // If the crowd leaves a line that it was called from, whoever is now first there needs a turn.
  if @waiting.join_crowd(rank, shared, key) is some(left) { chain.loose_keys.push(left) }
}

// Returns one of an entry's keys that a stronger entry holds, or none if nothing blocks it.
fn Arbiter.blocked_key(edit self, rank: Rank) -> K? {
  proved require @has_rank(rank)
  claim identical(self, Arbiter { ..old self, entries: @entries }) and @has_same_entries(old self)
  claim match result {
    some(key) => @wants(rank, key) and @stronger_holder(key, rank) is not none
    none => every key: K {
      if @wants(rank, key) { @stronger_holder(key, rank) is none }
    }
  }

  @entries[rank.id].find_key(key => is_held_against(@holders, key, rank))
}

// Gives an entry all of its keys, and displaces their weaker holders.
fn Arbiter.activate(edit self, rank: Rank, edit chain: Chain<K>, was_active: Bool = false) {
  proved require rank == chain.latest and @is_mid_chain(chain) and @is_undecided(chain)
  proved require was_active == chain.before.is_active(rank.id)
  proved require every key: K { @holder(key) != rank }
  proved require every key: K {
    if @wants(rank, key) { @stronger_holder(key, rank) is none }
  }

  claim @is_mid_chain(chain) and @is_decided(chain, rank)
  claim @has_same_entries(old self)
  claim chain.latest == rank and chain.has_same_start(old chain)

  for at in 0..@entries[rank.id].needs.keys.size {
    invariant @is_mid_chain(chain) and @is_undecided(chain)
    invariant identical(@entries, old @entries)
    invariant chain.latest == rank and chain.has_same_start(old chain)
    invariant every other in @entries[rank.id].needs.keys { @stronger_holder(other, rank) is none }
    invariant every taken in @entries[rank.id].needs.keys[..at] { @holder(taken) == rank }

    @take_key(rank, @entries[rank.id].needs.keys[at], edit chain)
  }

  if not was_active { chain.activated.push(rank) }
}

fn Arbiter.take_key(edit self, rank: Rank, key: K, edit chain: Chain<K>) {
  proved require rank == chain.latest and @is_mid_chain(chain) and @is_undecided(chain)
  proved require @wants(rank, key) and @stronger_holder(key, rank) is none
  claim @is_mid_chain(chain) and @is_undecided(chain)
  claim @holder(key) == rank and identical(@entries, old @entries)
  claim every other: K {
    other == key
      or @holder(other) == (old self).holder(other)
      or (@holder(other) is none and (old self).holder(other) != rank)
  }

  claim chain.latest == rank and chain.has_same_start(old chain)

  if @holder(key) is some(weaker) and rank < weaker {
    release(edit @holders, @entries[weaker.id].needs.keys, @waiting, edit chain.loose_keys)
    @waiting.join(weaker, key)
    chain.displaced.push(weaker)
  }

  @holders[key] = rank
}

// Frees some keys. Only those that have a line become loose, or a chain that takes out many entries
// would hold a copy of all their keys.
fn release<K: Key + Copy + Owned>(
  edit holders: Map<K, Rank>,
  keys: [K],
  waiting: WaitingRoom<K>,
  edit loose_keys: List<K>,
) {
  claim every key: K {
    holders.get(key) == if keys.has(key) { none } else { (old holders).get(key) }
  }

  claim every key: K {
    if (old loose_keys).has(key) or (keys.has(key) and waiting.first(key) is not none) {
      loose_keys.has(key)
    }
  }

  for key in keys { holders.swap_remove(key) }
  for key in keys {
    if waiting.first(key) is not none { loose_keys.push(key) }
  }
}
