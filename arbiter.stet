// Decides which entries hold which keys. This file has the lookups and the chain of displacements
// and returns. A change starts a chain in arbiter_revisions.stet.
//
// A waiting entry stands in the line of just one key, which a stronger entry holds. Until that key
// comes free the entry can't return, so nothing looks at it. When a key does come free, its line is
// called one entry at a time, and only until somebody takes the key. Entries that are turned
// away by the same keys form a crowd, which is tried and moved as one.
//
// A decision can only affect weaker entries. So a chain decides its entries strongest first, and
// never has to undo a decision. An amended entry gives up its keys, and is decided again when the
// chain gets to its new rank, so nobody weaker can take them in between.
//
// Where an entry waits makes no difference to any answer, as long as it's for a key that blocks it.
// So that choice is left to the `guess_` methods of arbiter_guesses.stet, which affect only speed.

part arbiter_guesses, arbiter_invariants, arbiter_plans, arbiter_proofs, arbiter_revisions

import ./entry { Entry }
import ./id { Id }
import ./key_order { KeyOrder }
import ./needs { Needs }
import ./rank { Rank, is_ranked, make_rank, top_rank }
import ./rank_queue { RankQueue }
import ./revision { Plan, Revision }
import ./waiting_room { WaitingRoom }

pub type Arbiter<K: Key + Copy + Owned> {
  entries: Map<Id, Entry<K>>,
  holders: Map<K, Rank>,
  waiting: WaitingRoom<K>,
  // Only the guesses go by this.
  order: KeyOrder<K>,
}

// Where an entry was before a chain took it out.
type Standing<K: Key + Copy + Owned> = absent | active | waiting_for(K)

// An entry that has been taken out or is new, and that the chain has yet to put in.
data Arrival<K: Key + Copy + Owned> { needs: Needs<K>, standing: Standing<K> }

// One chain of displacements and returns: what it has done, and what's left to do.
type Chain<K: Key + Copy + Owned> {
  displaced: List<Rank> = [],
  activated: List<Rank> = [],
  // Subjects that were active and have been given keys, so that they may turn out to be rekeyed.
  given_keys: List<Id> = [],
  // Keys that may be free, and whose first in line hasn't been called yet.
  loose_keys: List<K> = [],
  // Entries that have been called, and are waiting to be decided.
  called: RankQueue = RankQueue.new(),
  // How things stood when the chain began.
  before: ProofOnly<Arbiter<K>>,
  // The entries that are being added, amended or removed.
  subjects: ProofOnly<List<Id>>,
  // The rank that the chain has got to. Entries that outrank it won't change again.
  latest: Rank = top_rank(),
}

pub fn Arbiter.new() -> Arbiter<K> {
  claim result.is_settled() and every id: Id { not result.has(id) }

  Arbiter { entries: Map(), holders: Map(), waiting: WaitingRoom.new(), order: KeyOrder.new() }
}

// ## Lookups

pub fn Arbiter.holder(self, key: K) -> Rank? { try @holders.get(key) }

// Returns a key's holder if it outranks the given entry.
pub fn Arbiter.stronger_holder(self, key: K, rank: Rank) -> Rank? {
  if is_held_against(@holders, key, rank) { @holder(key) } else { none }
}

fn is_held_against<K: Key>(holders: Map<K, Rank>, key: K, rank: Rank) -> Bool {
  holders.get(key) is some(holder) and holder < rank
}

pub fn Arbiter.has(self, id: Id) -> Bool { @entries.has(id) }

pub fn Arbiter.keys_of(self, id: Id) -> [K]? { (try @entries.get(id)).needs.keys[..] }

pub fn Arbiter.priority_of(self, id: Id) -> Int? { @entries.get(id)?.needs.priority }

pub fn Arbiter.rank_of(self, id: Id) -> Rank? { make_rank(try @priority_of(id), id) }

pub fn Arbiter.is_active(self, id: Id) -> Bool {
  @rank_of(id) is some(rank) and not @waiting.has(rank)
}

// Lists the entries that need a key. This reads every entry, since an index made the other calls
// 15% to 40% slower. A key's line isn't enough, as an entry may be waiting for another of its keys.
pub fn Arbiter.needing(self, key: K) -> List<Id> {
  claim result.all_distinct(id => id)
  claim every id: Id {
    result.has(id) == (@keys_of(id) is some(keys) and keys.has(key))
  }

  @entries.filter_map((id, entry) => if entry.needs.keys.has(key) { id } else { none })
}

// Lists those of the given entries that are here, strongest first.
internal fn Arbiter.ranked(self, ids: [Id]) -> List<Id> {
  proved require ids.all_distinct(id => id)
  claim @is_ranked(result) and every id: Id { result.has(id) == (ids.has(id) and @has(id)) }

  var ranks = ids.filter_map(id => @rank_of(id))
  ranks.sort()
  @ids_of(ranks)
}

fn Arbiter.ids_of(self, ranks: [Rank]) -> List<Id> {
  proved require is_ranked(ranks) and every rank in ranks { @has_rank(rank) }
  claim @is_ranked(result) and result.size == ranks.size
  claim every id: Id {
    result.has(id) == (@rank_of(id) is some(rank) and ranks.has(rank))
  }

  ranks.map(rank => rank.id)
}

// ## The chain

fn Arbiter.start_chain(self, subjects: ProofOnly<List<Id>>) -> Chain<K> {
  proved require @is_settled()
  claim @is_withdrawing(result) and identical(result.before, self) and result.subjects == subjects
  claim result.given_keys.is_empty()

  Chain { before: proof_only(self), subjects }
}

// Takes an entry out, and frees any keys that it holds. Returns none if it isn't here.
fn Arbiter.take_out(edit self, id: Id, edit chain: Chain<K>) -> Arrival<K>? {
  proved require @is_withdrawing(chain) and @has_kept(chain.before, id)
  claim @is_withdrawing(chain)
  claim match result {
    some(taken) => (old self).has_needs(id, taken.needs) and chain.before.stood(id, taken.standing)
    none => not (old self).has(id)
  }

  claim not @has(id) and every other: Id { other == id or @has_kept(old self, other) }
  claim identical(chain, Chain { ..old chain, loose_keys: chain.loose_keys })

  entry = try @entries.swap_remove(id)
  needs = entry.into_needs(edit @order)
  if @waiting.leave(make_rank(needs.priority, id)) is some(key) {
    return Arrival { needs, standing: :waiting_for(key) }
  }

  free_keys(edit @holders, needs.keys, @waiting, edit chain.loose_keys)
  Arrival { needs, standing: :active }
}

// Puts an entry in and decides it, once the chain has decided all that outrank it.
fn Arbiter.enter(
  edit self,
  id: Id,
  take needs: Needs<K>,
  standing: Standing<K>,
  edit chain: Chain<K>,
) {
  proved require chain.subjects.has(id) and not @has(id) and chain.before.stood(id, standing)
  proved require @has_followed(chain, make_rank(needs.priority, id))
  claim @is_mid_chain(chain) and @is_decided(chain, chain.latest)
  claim @has_needs(id, old needs) and every other: Id { other == id or @has_kept(old self, other) }
  claim chain.latest == make_rank(old needs.priority, id) and chain.has_same_start(old chain)

  rank = make_rank(needs.priority, id)
  was_active = standing is :active
  chain.latest = rank
  @entries[id] = Entry.new(needs)
  key = @blocked_key(rank) else return @activate(rank, edit chain, was_active)
  @wait_alone(rank, @guess_line(rank, key, standing), edit chain, was_active)
}

// Decides each entry that the chain reaches, strongest first, or just those that outrank `until`.
fn Arbiter.follow(edit self, edit chain: Chain<K>, until: Rank? = none) {
  proved require @is_mid_chain(chain) and @is_decided(chain, chain.latest)
  proved require if until is some(limit) { chain.latest <= limit }
  claim @has_followed(chain, until)
  claim @has_same_entries(old self) and chain.has_same_start(old chain)

  // A user's release doesn't use the claims, so it needs this, and its test, to see the loop end.
  var reached = chain.latest
  loop {
    // Each turn starts with every entry decided, and ends at a weaker one than the last.
    invariant @is_mid_chain(chain) and @is_decided(chain, chain.latest)
    invariant reached == chain.latest
    decreases (reached.priority() - Int.min_value(), Int.max_value() - reached.id.serial)

    @call_lines(edit chain)
    rank = chain.called.first() else break
    if until is some(limit) and limit < rank { break }

    if rank <= reached { never }
    reached = rank
    @retry(rank, edit chain)
  }
}

// Calls the first in line for each loose key that's still free.
fn Arbiter.call_lines(self, edit chain: Chain<K>) {
  proved require @is_mid_chain(chain) and @is_decided(chain, chain.latest)
  claim @is_mid_chain(chain)
  claim identical(chain, Chain { ..old chain, loose_keys: [], called: chain.called })

  for at, key in chain.loose_keys {
    invariant @has_called_rightly(chain)
    invariant @has_called_all(chain.called, chain.loose_keys[at..])

    if not @holders.has(key) and @waiting.first(key) is some(rank) { chain.called.add(rank) }
  }

  chain.loose_keys.clear()
}

// Gives an entry that's been called all of its keys, or has it wait again.
fn Arbiter.retry(edit self, rank: Rank, edit chain: Chain<K>) {
  proved require @is_mid_chain(chain) and @is_decided(chain, chain.latest)
  proved require chain.loose_keys.is_empty() and chain.called.first() == rank

  // A chain tries only the entries that were waiting for a key which it has freed, once each.
  proved require @is_reached(chain, rank) and chain.latest < rank
  claim @is_mid_chain(chain) and @is_decided(chain, rank)
  claim @has_same_entries(old self)
  claim chain.latest == rank and chain.has_same_start(old chain)

  shared = @waiting.shared_keys(rank) else []
  awaited = @leave_line(rank, edit chain)
  blocked = @guess_blocked_key(rank, shared) else @blocked_key(rank)
  key = blocked else return @activate(rank, edit chain)
  crowd = @guess_crowd(rank, shared, awaited, key) else return @wait_alone(rank, key, edit chain)
  @wait_in_crowd(rank, take crowd.shared, crowd.key, edit chain)
}

// Moves the chain on to an entry that's been called, and returns the key that it was waiting for.
fn Arbiter.leave_line(edit self, rank: Rank, edit chain: Chain<K>) -> K {
  proved require @is_mid_chain(chain) and @is_decided(chain, chain.latest)
  proved require chain.loose_keys.is_empty() and chain.called.first() == rank
  claim @is_deciding(chain, rank) and not chain.before.is_active(rank.id) and @wants(rank, result)
  claim identical(@entries, old @entries) and chain.has_same_start(old chain)

  chain.called.remove(rank)
  chain.latest = rank
  awaited = @waiting.leave(rank) else never

  // If this entry doesn't take the key that it was waiting for, the next in line has a turn.
  chain.loose_keys.push(awaited)
  awaited
}

fn Arbiter.wait_alone(
  edit self,
  rank: Rank,
  key: K,
  edit chain: Chain<K>,
  was_active: Bool = false,
) {
  proved require @is_deciding(chain, rank) and was_active == chain.before.is_active(rank.id)
  proved require @wants(rank, key) and @stronger_holder(key, rank) is not none
  claim @is_mid_chain(chain) and @is_decided(chain, rank)
  claim identical(@entries, old @entries)
  claim identical(chain, Chain { ..old chain, displaced: chain.displaced })

  @waiting.join(rank, key)
  if was_active { chain.displaced.push(rank) }
}

fn Arbiter.wait_in_crowd(
  edit self,
  rank: Rank,
  take shared: List<K>,
  key: K,
  edit chain: Chain<K>,
) {
  proved require @is_deciding(chain, rank) and not chain.before.is_active(rank.id)
  proved require every other in shared { @wants(rank, other) }
  proved require shared.has(key) and @stronger_holder(key, rank) is not none
  claim @is_mid_chain(chain) and @is_decided(chain, rank)
  claim identical(@entries, old @entries)
  claim identical(chain, Chain { ..old chain, loose_keys: chain.loose_keys })

  // If the crowd leaves a line that it was called from, whoever is now first there needs a turn.
  if @waiting.join_crowd(rank, shared, key) is some(left) { chain.loose_keys.push(left) }
}

// Returns one of an entry's keys that a stronger entry holds, or none if nothing blocks it.
fn Arbiter.blocked_key(edit self, rank: Rank) -> K? {
  proved require @has_rank(rank)
  claim @differs_only_in_hints(old self)
  claim match result {
    some(key) => @wants(rank, key) and @stronger_holder(key, rank) is not none
    none => every key: K {
      if @wants(rank, key) { @stronger_holder(key, rank) is none }
    }
  }

  @entries[rank.id].find_key(key => is_held_against(@holders, key, rank))
}

// Gives an entry all of its keys, and displaces their weaker holders.
fn Arbiter.activate(edit self, rank: Rank, edit chain: Chain<K>, was_active: Bool = false) {
  proved require @is_deciding(chain, rank) and was_active == chain.before.is_active(rank.id)
  proved require every key: K {
    if @wants(rank, key) { @stronger_holder(key, rank) is none }
  }

  claim @is_mid_chain(chain) and @is_decided(chain, rank)
  claim @has_same_entries(old self)
  claim chain.latest == rank and chain.has_same_start(old chain)

  for at in 0..@entries[rank.id].needs.keys.size {
    invariant @is_mid_chain(chain) and @is_undecided(chain)
    invariant identical(@entries, old @entries)
    invariant chain.latest == rank and chain.has_same_start(old chain)
    invariant every other in @entries[rank.id].needs.keys { @stronger_holder(other, rank) is none }
    invariant every taken in @entries[rank.id].needs.keys[..at] { @holder(taken) == rank }

    @take_key(rank, @entries[rank.id].needs.keys[at], edit chain)
  }

  if not was_active { chain.activated.push(rank) }
}

fn Arbiter.take_key(edit self, rank: Rank, key: K, edit chain: Chain<K>) {
  proved require rank == chain.latest and @is_mid_chain(chain) and @is_undecided(chain)
  proved require @wants(rank, key) and @stronger_holder(key, rank) is none
  claim @is_mid_chain(chain) and @is_undecided(chain)
  claim @holder(key) == rank and identical(@entries, old @entries)
  claim every other: K {
    other == key
      or @holder(other) == (old self).holder(other)
      or (@holder(other) is none and (old self).holder(other) != rank)
  }

  claim chain.latest == rank and chain.has_same_start(old chain)

  if @holder(key) is some(weaker) and rank < weaker {
    free_keys(edit @holders, @entries[weaker.id].needs.keys, @waiting, edit chain.loose_keys)
    @waiting.join(weaker, key)
    chain.displaced.push(weaker)
  }

  @holders[key] = rank
}

// Only the keys that have a line become loose, or a chain that takes out many entries would hold a
// copy of all their keys.
fn free_keys<K: Key + Copy + Owned>(
  edit holders: Map<K, Rank>,
  keys: [K],
  waiting: WaitingRoom<K>,
  edit loose_keys: List<K>,
) {
  claim every key: K {
    holders.get(key) == if keys.has(key) { none } else { (old holders).get(key) }
  }

  claim every key: K {
    if (old loose_keys).has(key) or (keys.has(key) and waiting.first(key) is not none) {
      loose_keys.has(key)
    }
  }

  for key in keys { holders.swap_remove(key) }
  for key in keys {
    if waiting.first(key) is not none { loose_keys.push(key) }
  }
}
