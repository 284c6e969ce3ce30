// Keeps each page's reference count, and decides which pages may be handed out.
//
// A page's count is the number of pointers straight to it, and not the number of tables that can
// reach it. That's what lets a clone share a whole tree by raising one count.

import bitset { BitSet }

pub type Page = u32

// The counts are saved in blocks, each of which fills a page.
pub type BlockSize = Int where 1 <= it <= 8192

type Count = u32 where it >= 1

type State =
  | free
  | held(Count, Int)  // With the round in which it was allocated.
  | retired           // Nothing refers to it now, but the last commit does.
  | ledger            // It's part of the store's own records, which aren't counted.

pub type Space {
  pub readonly capacity: u32,
  pub readonly block_size: BlockSize,

  // The pages past the end of this list are free too.
  states: List<State>,
  free: List<Page>,
  retired: List<Page> = [],
  pub readonly held_pages: Size,

  // A round lasts from one commit to the next.
  round: Int = 1,
  pub readonly changed_blocks: BitSet = BitSet.new(),
}

// Starts from what a commit recorded. The pages past the end of `counts` are free.
pub fn Space.new(capacity: u32, block_size: BlockSize, counts: [u32], ledger: BitSet) -> Space {
  require counts.size <= capacity

  states = List.filled_by(counts.size, page => saved_state(counts[page], ledger.has(page)))

  // The lowest page goes last, so that it's used first.
  var free = List<Page>()
  for page in reverse 0..states.size {
    if states[page] is :free { free.push(u32(page)) }
  }

  Space {
    capacity,
    block_size,
    held_pages: states.count(state => state is :held(_, _)),
    states,
    free,
  }
}

fn saved_state(count: u32, is_ledger: Bool) -> State {
  if is_ledger { :ledger } else if count == 0 { :free } else { :held(count, 0) }
}

fn Space.state(self, page: Page) -> State {
  if page < @states.size { @states[page] } else { :free }
}

pub fn Space.count(self, page: Page) -> u32 {
  if @state(page) is :held(count, _) { count } else { 0 }
}

// Whether a page can be changed in place, since neither another pointer nor the last commit would
// see the change. Its parent has to be private too.
pub fn Space.is_private(self, page: Page) -> Bool {
  @state(page) is :held(count, round) and count == 1 and round == @round
}

// The number of pages that can be allocated before the next commit.
pub fn Space.available(self) -> Int { @free.size + @capacity - @states.size }

// The number of pages that have been freed, but can't be used again until the next commit.
pub fn Space.retired_pages(self) -> Size { @retired.size }

// Returns a private page, with one reference.
pub fn Space.allocate(edit self) -> Page {
  require @available() > 0

  page = @take_free(:held(1, @round))
  @held_pages += 1
  @changed_blocks.add(Int(page) / @block_size)
  page
}

pub fn Space.add_reference(edit self, page: Page) {
  :held(count, round) = @state(page) else panic("a free page can't gain a reference")
  @states[page] = :held(count + 1, round)
  @changed_blocks.add(Int(page) / @block_size)
}

// Frees the page if this was its last reference. The caller answers for the pointers in it.
pub fn Space.drop_reference(edit self, page: Page) {
  :held(count, round) = @state(page) else panic("a free page has no reference to drop")
  @changed_blocks.add(Int(page) / @block_size)
  if count > 1 {
    @states[page] = :held(count - 1, round)
    return
  }

  @held_pages -= 1
  if round == @round {
    @states[page] = :free
    @free.push(page)
  } else {
    @states[page] = :retired
    @retired.push(page)
  }
}

// A ledger page has no count, so saving the counts doesn't change them.
pub fn Space.allocate_for_ledger(edit self) -> Page {
  require @available() > 0

  @take_free(:ledger)
}

pub fn Space.retire_from_ledger(edit self, page: Page) {
  require @state(page) is :ledger

  @states[page] = :retired
  @retired.push(page)
}

// Starts a new round. Call it only when the commit is durable, since the pages that the one before
// it used may then be overwritten.
pub fn Space.finish_commit(edit self) {
  for page in @retired { @states[page] = :free }
  @free.extend(@retired)
  @retired.clear()
  @changed_blocks.clear()
  @round += 1
}

fn Space.take_free(edit self, state: State) -> Page {
  if @free.pop() is some(page) {
    @states[page] = state
    return page
  }

  @states.push(state)
  u32(@states.size - 1)
}
