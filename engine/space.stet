// Keeps each page's reference count, and decides which pages may be handed out.
//
// A page's count is the number of pointers straight to it, and not the number of tables that can
// reach it. That's what lets a clone share a whole tree by raising one count.

import bitset { BitSet }

pub type Page = u32

// The counts are saved in blocks, each of which fills a page.
pub type BlockSize = Int where 1 <= it <= 8192

// A page that's kept back is saved with this in place of a count. So the mark is committed together
// with the reference that it replaces, and no page can have it twice.
const kept_back_mark: u32 = 0xffff_ffff

// No store has room for this many tables, and this many copies of an entry would fill over 100 GB.
pub const max_count: u32 = kept_back_mark - 1

type Count = u32 where 1 <= it <= max_count

type State =
  | free
  | held(Count, Int)  // With the round in which it was allocated.
  | retired           // Nothing refers to it now, but the last commit does.
  | ledger            // It's part of the store's own records, which aren't counted.
  | kept_back         // It was damaged when its last reference went, so it's never used again.

pub type Space {
  pub readonly capacity: u32,
  pub readonly block_size: BlockSize,

  // The pages past the end of this list are free too.
  states: List<State>,
  free: List<Page>,
  retired: List<Page> = [],
  pub readonly held_pages: Size,
  pub readonly kept_back_pages: Size,

  // A round lasts from one commit to the next.
  round: Int = 1,
  pub readonly changed_blocks: BitSet = BitSet.new(),

  // During a trial, the count that each page had at its start, if that may have changed.
  earlier_counts: Map<Page, u32>? = none,
  pub readonly trial_start: ProofOnly<List<State>> = proof_only([]),
}
  claim @states.size <= @capacity
  claim lists_each_once(@free, @states, :free)
  claim lists_each_once(@retired, @states, :retired)
  claim @held_pages == @states.count(state => state is :held(_, _))
  claim @kept_back_pages == @states.count(state => state is :kept_back)
  claim every state in @states {
    if state is :held(_, round) { round <= @round }
  }

  // No count changes in a trial without a note of what it was.
  claim if @earlier_counts is some(noted) {
    every page: Page {
      (noted.get(page) else @count(page)) == @count_before_trial(page)
    }
  }

  // A page that's kept back stays so, and no other call makes it so.
  claim every method except [keep_back] {
    every page: Page { @is_kept_back(page) == (old self).is_kept_back(page) }
  }

// Starts from what a commit recorded. The pages past the end of `counts` are free.
pub fn Space.new(capacity: u32, block_size: BlockSize, counts: [u32], ledger: BitSet) -> Space {
  require counts.size <= capacity
  claim result.tracked_pages() == counts.size and result.block_size == block_size
  claim every page in 0..counts.size {
    result.is_committed(u32(page)) == (counts[page] > 0 or ledger.has(page))
      and result.is_in_ledger(u32(page)) == ledger.has(page)
      and (ledger.has(page) or result.is_saved_as(u32(page), counts[page]))
  }

  states = List.filled_by(counts.size, page => saved_state(counts[page], ledger.has(page)))

  // The lowest page goes last, so that it's used first.
  var free = List<Page>()
  for page in reverse 0..states.size {
    invariant every listed in free { page <= listed < states.size and states[listed] is :free }
    invariant every i in 0..free.size {
      every j in 0..i { free[i] < free[j] }
    }

    invariant every other in page..states.size {
      if states[other] is :free {
        any listed in free { listed == other }
      }
    }

    if states[page] is :free { free.push(u32(page)) }
  }

  Space {
    capacity,
    block_size,
    held_pages: states.count(state => state is :held(_, _)),
    kept_back_pages: states.count(state => state is :kept_back),
    states,
    free,
  }
}

fn saved_state(count: u32, is_ledger: Bool) -> State {
  if is_ledger { return :ledger }
  if count == kept_back_mark { :kept_back } else if count == 0 { :free } else { :held(count, 0) }
}

fn Space.state(self, page: Page) -> State {
  if page < @states.size { @states[page] } else { :free }
}

pub fn Space.count(self, page: Page) -> u32 {
  if @state(page) is :held(count, _) { count } else { 0 }
}

// What a commit records for a page.
pub fn Space.saved_count(self, page: Page) -> u32 {
  if @state(page) is :kept_back { kept_back_mark } else { @count(page) }
}

// Whether a page can be changed in place, since neither another pointer nor the last commit would
// see the change. Its parent has to be private too.
pub fn Space.is_private(self, page: Page) -> Bool {
  claim result == (@count(page) == 1 and not @is_committed(page))

  @state(page) is :held(count, round) and count == 1 and round == @round
}

pub fn Space.is_free(self, page: Page) -> Bool { @state(page) is :free }

pub fn Space.is_in_ledger(self, page: Page) -> Bool { @state(page) is :ledger }

// The number of pages that can be allocated before the next commit.
pub fn Space.available(self) -> Int { @free.size + @capacity - @states.size }

// The number of pages that have been freed, but can't be used again until the next commit.
pub fn Space.retired_pages(self) -> Size { @retired.size }

// Returns a private page, with one reference.
pub fn Space.allocate(edit self) -> Page {
  require @available() > 0
  claim result < @capacity and (old self).count(result) == 0 and not (old self).is_committed(result)
  claim @count(result) == 1 and @is_private(result) and @available() == (old self).available() - 1
  claim @changed_only(old self, result)

  page = take_free(edit @states, edit @free, :held(1, @round))
  @held_pages += 1
  note_count(edit @earlier_counts, page, 0)
  @changed_blocks.add(Int(page) / @block_size)
  page
}

pub fn Space.add_reference(edit self, page: Page) {
  claim @count(page) == (old self).count(page) + 1 and not @is_private(page)
  claim @available() == (old self).available()
  claim @changed_only(old self, page)

  :held(count, round) = @state(page) else panic("a free page can't gain a reference")
  note_count(edit @earlier_counts, page, count)
  @states[page] = :held(count + 1, round)
  @changed_blocks.add(Int(page) / @block_size)
}

// Frees the page if this was its last reference. The caller answers for the pointers in it.
pub fn Space.drop_reference(edit self, page: Page) {
  claim @count(page) == (old self).count(page) - 1
  claim @held_pages == old @held_pages - Int(@count(page) == 0)
  claim @available() >= (old self).available()
  claim @is_reusable(page) == (@count(page) == 0 and not (old self).is_committed(page))
  claim @changed_only(old self, page)

  :held(count, round) = @state(page) else panic("a free page has no reference to drop")
  note_count(edit @earlier_counts, page, count)
  @changed_blocks.add(Int(page) / @block_size)
  if count > 1 {
    @states[page] = :held(count - 1, round)
    return
  }

  @held_pages -= 1
  if round == @round {
    @states[page] = :free
    @free.push(page)
  } else {
    @states[page] = :retired
    @retired.push(page)
  }
}

// Drops a page's last reference without freeing it.
pub fn Space.keep_back(edit self, page: Page) {
  require @count(page) == 1
  claim @kept_back_pages == old @kept_back_pages + 1 and @held_pages == old @held_pages - 1
  claim @available() == (old self).available() and @changed_blocks.has(Int(page) / @block_size)
  claim every other: Page {
    @state(other) == if other == page { :kept_back } else { (old self).state(other) }
  }

  note_count(edit @earlier_counts, page, 1)
  @states[page] = :kept_back
  @held_pages -= 1
  @kept_back_pages += 1
  @changed_blocks.add(Int(page) / @block_size)
}

// Starts to note the counts that change, so that they can be put back.
pub fn Space.start_trial(edit self) {
  claim every page: Page { @count_before_trial(page) == @count(page) }

  @earlier_counts = Map()
  @trial_start = proof_only(@states)
}

// Returns what was noted.
pub fn Space.end_trial(edit self) -> Map<Page, u32> {
  claim every page: Page {
    (result.get(page) else @count(page)) == @count_before_trial(page)
  }

  @earlier_counts.take() else panic("no trial was started")
}

inline fn note_count(edit earlier_counts: Map<Page, u32>?, page: Page, count: u32) {
  if edit earlier_counts is some(noted) and not noted.has(page) { noted[page] = count }
}

// A ledger page has no count, so saving the counts doesn't change them.
pub fn Space.allocate_for_ledger(edit self) -> Page {
  require @available() > 0
  claim result < @capacity and (old self).count(result) == 0 and not (old self).is_committed(result)
  claim @keeps_counts_and_commit(old self)
  claim every page: Page {
    @is_in_ledger(page) == (page == result or (old self).is_in_ledger(page))
  }

  take_free(edit @states, edit @free, :ledger)
}

pub fn Space.retire_from_ledger(edit self, page: Page) {
  require @state(page) is :ledger
  claim @keeps_counts_and_commit(old self)
  claim every other: Page {
    @is_in_ledger(other) == (other != page and (old self).is_in_ledger(other))
  }

  @states[page] = :retired
  @retired.push(page)
}

// Starts a new round. Call it only when the commit is durable, since the pages that the one before
// it used may then be overwritten.
pub fn Space.finish_commit(edit self) {
  claim every page: Page {
    @count(page) == (old self).count(page) and not @is_private(page)
  }

  claim every page: Page {
    if @count(page) > 0 { @is_committed(page) }
  }

  claim every page in 0..@capacity {
    @is_reusable(u32(page))
      == (@count(u32(page)) == 0 and (old self).state(u32(page)) is not :ledger | :kept_back)
  }

  claim every page: Page { @is_in_ledger(page) == (old self).is_in_ledger(page) }
  claim every block: Size { not @changed_blocks.has(block) }

  for done, page in @retired {
    invariant every at in 0..done { @states[@retired[at]] is :free }
    invariant every other, state in old @states {
      @states[other] == state or (state is :retired and @states[other] is :free)
    }

    @states[page] = :free
  }

  @free.extend(@retired)
  @retired.clear()
  @changed_blocks.clear()
  @round += 1
}

fn take_free(edit states: List<State>, edit free: List<Page>, state: State) -> Page {
  if free.pop() is some(page) {
    states[page] = state
    return page
  }

  states.push(state)
  u32(states.size - 1)
}

// The terms of the claims above.

// Whether a page mustn't be overwritten, as the last commit or the ledger of the next uses it, or
// as it's kept back.
pub spec fn Space.is_committed(self, page: Page) -> Bool {
  match @state(page) {
    :free => false
    :held(_, round) => round < @round
    :retired | :ledger | :kept_back => true
  }
}

pub spec fn Space.is_kept_back(self, page: Page) -> Bool { @state(page) is :kept_back }

pub spec fn Space.count_before_trial(self, page: Page) -> Int {
  if @trial_start.get(page) is some(:held(count, _)) { count } else { 0 }
}

// Whether this number in a block of counts stands for the page as it is.
pub spec fn Space.is_saved_as(self, page: Page, number: u32) -> Bool {
  if number == 0xffff_ffff {
    @is_kept_back(page)
  } else {
    @count(page) == number and not @is_kept_back(page)
  }
}

// The number of pages that take up memory.
pub spec fn Space.tracked_pages(self) -> Int { @states.size }

// Whether a page is one of those that allocate chooses from.
spec fn Space.is_reusable(self, page: Page) -> Bool {
  @free.has(page) or @states.size <= page < @capacity
}

spec fn lists_each_once(pages: [Page], states: [State], state: State) -> Bool {
  (every page in pages { page < states.size and states[page] == state })
    and (every i in 0..pages.size {
      every j in 0..i { pages[i] != pages[j] }
    })
    and every page in 0..states.size {
      if states[page] == state {
        any listed in pages { listed == page }
      }
    }
}

// No other count changed, the next commit will save this one, and the last commit is still safe.
spec fn Space.changed_only(self, before: Space, page: Page) -> Bool {
  (every other: Page { other == page or @count(other) == before.count(other) })
    and (every other: Page { @is_committed(other) == before.is_committed(other) })
    and (every other: Page { @is_in_ledger(other) == before.is_in_ledger(other) })
    and @changed_blocks.has(Int(page) / @block_size)
    and every block: Size {
      if before.changed_blocks.has(block) { @changed_blocks.has(block) }
    }
}

spec fn Space.keeps_counts_and_commit(self, before: Space) -> Bool {
  (every page: Page { @count(page) == before.count(page) })
    and (every page: Page {
      if before.is_committed(page) { @is_committed(page) }
    })
    and identical(@changed_blocks, before.changed_blocks)
}
