import bitset { BitSet }
import random
import ../disk { SimulatedDisk }
import ./device { Device }
import ./header { Header }
import ./release { Release }
import ./space { Space }

type TestPool = Pool<SimulatedDisk>

// Small pages make a tall tree out of few keys.
fn small_pool(cache_pages: Int = 16) -> TestPool {
  Pool(Device(SimulatedDisk(9999, 512)), Space(9999, 127, [0, 0], BitSet.of([0, 1])), cache_pages)
}

fn commit(edit pool: TestPool) { pool.commit(Header { page_count: 9999 }) }

// The long prefix keeps the branches narrow.
fn key(number: Int) -> Text { "{"assets/".repeat(10)}{number.zero_pad(4)}" }

fn Tree.set(edit self, edit pool: TestPool, number: Int, value: Str) {
  var path = @find(edit pool, key(number))
  @put(edit pool, edit path, key(number), value)
}

fn Tree.get(self, edit pool: TestPool, number: Int) -> Text? {
  (try @find(edit pool, key(number)).value(edit pool)).utf8_lossy()
}

fn Tree.unset(edit self, edit pool: TestPool, number: Int) {
  var path = @find(edit pool, key(number))
  @remove(edit pool, edit path)
}

fn Tree.values(self, edit pool: TestPool, first: Int = 0, limit: Size = 999) -> List<Text> {
  var path = @find(edit pool, key(first)), seen = List<Text>()
  path.scan(edit pool, (_, value) => {
    seen.push(value.utf8_lossy())
    seen.size < limit
  })

  seen
}

fn Tree.height(self, edit pool: TestPool) -> Size { @find(edit pool, "").height }

// Puts the numbers from 0 to 499, in the order that the stride gives.
fn filled_tree(edit pool: TestPool, stride: Int = 1) -> Tree {
  var tree = Tree(edit pool)
  for step in 0..500 {
    tree.set(edit pool, step * stride % 500, "v{step * stride % 500}")
  }

  tree
}

test "a tree finds each key, whatever order they came in" {
  var pool = small_pool()
  tree = filled_tree(edit pool, each(1, 137, 499))
  expect tree.size == 500 and tree.height(edit pool) >= 4
  for number in 0..500 { expect tree.get(edit pool, number) == "v{number}" }
  expect tree.get(edit pool, 500) is none
}

test "keys that come in order fill their pages" {
  var rising = small_pool(), scattered = small_pool()
  _ = filled_tree(edit rising, 1)
  _ = filled_tree(edit scattered, 137)
  expect rising.space.held_pages < scattered.space.held_pages
}

test "a clone takes no pages, and its first write copies just one path" {
  var pool = small_pool()
  base = filled_tree(edit pool)
  pages = pool.space.held_pages
  var twin = base.clone(edit pool)
  expect pool.space.held_pages == pages

  twin.set(edit pool, 250, "mine")
  twin.set(edit pool, 250, "MINE")
  expect pool.space.held_pages == pages + base.height(edit pool)
  expect twin.get(edit pool, 250) == "MINE" and base.get(edit pool, 250) == "v250"
  expect twin.size == 500
}

test "counts are pushed down only as far as a copy needs" {
  var pool = small_pool()
  base = filled_tree(edit pool)
  var twin = base.clone(edit pool)
  path = base.find(edit pool, key(0))
  expect path.steps[..4].map(step => pool.space.count(step.page)) == [2, 1, 1, 1]

  twin.set(edit pool, 499, "mine")
  expect path.steps[..4].map(step => pool.space.count(step.page)) == [1, 2, 1, 1]
}

test "a committed page is moved, and not changed where it is" {
  var pool = small_pool()
  var tree = filled_tree(edit pool)
  committed = copy tree
  commit(edit pool)
  committed_space = copy pool.space
  tree.set(edit pool, 250, "new")
  expect pool.space.retired_pages() == tree.height(edit pool)

  // Even once the new pages have been written out, the old ones are as they were.
  commit(edit pool)
  var earlier = Pool(pool.device, committed_space, 16)
  expect committed.get(edit earlier, 250) == "v250" and tree.get(edit pool, 250) == "new"
}

test "a page that's shared or committed can't be changed where it is" {
  var pool = small_pool()
  tree = Tree(edit pool)
  if each(true, false) { _ = tree.clone(edit pool) } else { commit(edit pool) }
  expect pool.change(tree.root) fails :damaged(tree.root)
}

test "a scan starts at any key, and stops when it's told to" {
  var pool = small_pool()
  tree = filled_tree(edit pool, 137)
  expect tree.values(edit pool) == List.filled_by(500, number => "v{number}")
  for first in 0..=500 {
    expect tree.values(edit pool, first, 7)
      == List.filled_by(min(7, 500 - first), n => "v{first + n}")
  }
}

test "removing every key, in any order, shrinks a tree to one page" {
  var pool = small_pool()
  var tree = filled_tree(edit pool, each(1, 137)), left = List.filled_by(500, number => number)
  stride = each(1, 211, 499)
  for step in 0..500 {
    tree.unset(edit pool, step * stride % 500)
    left.retain(number => number != step * stride % 500)
    if step % 50 == 0 {
      expect tree.values(edit pool) == left.map(number => "v{number}")
    }
  }

  expect tree.size == 0 and tree.values(edit pool).is_empty() and pool.space.held_pages == 1
}

test "a sparse leaf joins its neighbor only if the two fit in one page" {
  var pool = small_pool()
  var tree = Tree(edit pool)

  // An entry takes 84 bytes and its value, and a leaf holds 496. The second leaf starts at 4.
  for number in 0..8 { tree.set(edit pool, number, "") }
  (excess, pages) = each((0, 1), (1, 3))
  tree.set(edit pool, 6, "v".repeat(38))
  tree.set(edit pool, 7, "v".repeat(38 + excess))
  for number in 0..3 { tree.unset(edit pool, number) }
  expect pool.space.held_pages == pages
}

test "a removal reads nothing once its pages are pinned" (seed: u16) {
  var rng = random.new(seed), pool = small_pool(cache_pages: 1)
  var tree = Tree(edit pool)
  var keys = List.filled_by(300, number => "{"k".repeat(rng.below(90))}{number}")
  for name in keys {
    var path = tree.find(edit pool, name)
    tree.put(edit pool, edit path, name, "")
  }

  rng.shuffle(edit keys)
  for name in keys {
    var path = tree.find(edit pool, name)
    path.pin_for_removal(edit pool)
    reads = pool.device.disk.reads
    tree.remove(edit pool, edit path)
    expect pool.device.disk.reads == reads
  }
}

test "emptying a clone leaves its source whole, and the only holder of its pages" {
  var pool = small_pool()
  base = filled_tree(edit pool)
  pages = pool.space.held_pages
  var twin = base.clone(edit pool)
  for step in 0..500 { twin.unset(edit pool, step * 211 % 500) }
  expect base.values(edit pool) == List.filled_by(500, number => "v{number}")
  expect pool.space.held_pages == pages + 1
  expect List.filled_by(9999, page => pool.space.count(u32(page))).max() == 1
}

test "releasing a tree frees the pages that its clone doesn't need, one at a time" {
  var pool = small_pool(), release = Release {}
  base = filled_tree(edit pool)
  pages = pool.space.held_pages
  var twin = base.clone(edit pool)
  for number in 0..500 by 50 { twin.set(edit pool, number, "x") }
  expected = twin.values(edit pool)

  release.add(edit pool, base.root)
  while not release.is_done() {
    before = pool.space.held_pages
    release.step(edit pool)
    expect before - 1 <= pool.space.held_pages and release.remnants.size <= twin.height(edit pool)
  }

  expect pool.space.held_pages == pages and twin.values(edit pool) == expected
  release.add(edit pool, twin.root)
  while not release.is_done() { release.step(edit pool) }
  expect pool.space.held_pages == 0
}

fn long_text(size: Size) -> Text { "0123456".repeat(size)[..size] }

test "a value of any size reads back, and its pages go when it does" {
  var pool = small_pool()
  var tree = Tree(edit pool)
  for size in 0..1100 {
    tree.set(edit pool, 1, long_text(size))
    expect tree.get(edit pool, 1) == long_text(size) and tree.values(edit pool) == [long_text(size)]
    expect pool.space.held_pages == 1 + values.overflow_pages(508, key(1), long_text(size))
  }

  tree.unset(edit pool, 1)
  expect pool.space.held_pages == 1
}

test "a large value is shared, and outlives the tree that wrote it" {
  var pool = small_pool()
  var base = Tree(edit pool)
  base.set(edit pool, 1, long_text(50_000))
  pages = pool.space.held_pages
  var twin = base.clone(edit pool)
  twin.set(edit pool, 2, "small")
  expect pool.space.held_pages == pages + 1

  base.unset(edit pool, 1)
  expect twin.get(edit pool, 1) == long_text(50_000)
  var release = Release {}
  release.add(edit pool, twin.root)
  while not release.is_done() {
    release.step(edit pool)
    expect release.remnants.size <= 2
  }

  expect pool.space.held_pages == 1
}

test "a change never takes more pages than its path allows for, and can take that many" {
  var pool = small_pool(), least_spare = 99
  var tree = Tree(edit pool)
  for step in 0..1000 {
    commit(edit pool)
    number = step * 137 % 500
    floor = pool.space.available() - tree.find(edit pool, key(number)).max_new_pages()
    if step < 500 { tree.set(edit pool, number, "v") } else { tree.unset(edit pool, number) }
    least_spare = min(least_spare, pool.space.available() - floor)
  }

  expect least_spare == 0
}

fn counts(pool: TestPool) -> List<u32> { List.filled_by(9999, page => pool.space.count(u32(page))) }

test "undoing a trial puts every count back, and leaves the original tree as it was" {
  var pool = small_pool()
  var base = filled_tree(edit pool)
  base.set(edit pool, 7, "large".repeat(300))
  if each(false, true) { commit(edit pool) }
  (before, available, original) = (counts(pool), pool.space.available(), base.values(edit pool))

  pool.start_trial()
  var twin = base.clone(edit pool)
  for number in 0..300 { twin.unset(edit pool, number) }
  for number in 450..600 { twin.set(edit pool, number, "new".repeat(number % 200)) }
  reads = pool.device.disk.reads
  pool.undo_trial()
  expect pool.device.disk.reads == reads
  expect counts(pool) == before and pool.space.available() == available
  expect base.values(edit pool) == original
}

test "a trial that gave up a reference from before it can't be undone" {
  var pool = small_pool()
  base = Tree(edit pool)
  pool.start_trial()
  pool.free(base.root)
  expect pool.undo_trial() fails :damaged(_)
}
