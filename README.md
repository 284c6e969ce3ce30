# clones
Tables that can be cloned in constant time, whatever their size, so that each test run can have its own writable copy of a huge catalog. A table is a sorted map from bytes to bytes, kept as a shadow-paged B+ tree on a simulated disk. A clone shares its source's root, and copies pages only along the paths that it changes.

Add the package with `stet add DIR studio/clones`, where DIR is this folder.

```stet
import studio/clones { SimulatedDisk, Store }

fn main() {
  var store = Store.format(SimulatedDisk(page_count: 100_000))
  store.create("catalog")
  store.put("catalog", "textures/moss.png", "1024x1024")

  store.clone("catalog", "run 1")
  store.put("run 1", "textures/moss.png", "missing")  // The catalog doesn't change.
  store.commit()  // Nothing is durable until this.
  Console.print("{store.report()}")

  store.delete("run 1")
  while not store.reclaim(max_steps: 100) { store.commit() }
  store.commit()

  // The power fails, and the store opens as of its last commit.
  var disk = store.close()
  disk.restart()
  store = Store.open(disk)
  if store.get("catalog", "textures/moss.png") is some(value) { Console.print(value.utf8_lossy()) }
}
```

demo/main.stet goes further, and cuts the power in the middle of a deletion. Build it with `stet build demo/main.stet -o tmp/demo`, and run `tmp/demo`.

| Call | What it does |
|-|-|
| `Store.format(disk)`, `Store.open(disk)` | Start an empty store, or recover the last commit. Both take `cache_pages`, which is 16,384 by default. |
| `commit()`, `close()` | Make all changes durable as one, or drop them and give the disk back. |
| `create(name)`, `clone(source, name)`, `tables()` | Make and list tables. A clone costs its commit eight page writes. |
| `get`, `put`, `remove`, `size` | Work on a table's entries, given its name. |
| `copy_entry(source, source_key, target, target_key)` | Gives the target key the source key's value, and returns whether there was one. A large value is shared. |
| `scan(name, first, visit)` | Visits entries in order from `first`, until `visit` returns false. |
| `diff(old, new, first, visit)` | Visits the keys on which two tables differ, in order from `first`, until `visit` returns false. |
| `merge(base, source, target, on_conflict)` | Makes the changes that lead from the base to the source in the target too, entirely or not at all. |
| `delete(name)`, `reclaim(max_steps)` | Remove a table at once, and then free its pages, at most one in each step. `reclaim` returns true when it's done. |
| `own_pages(name)`, `report()` | List the pages that one table, or each, alone holds. |
| `clones.cut_power_after(edit store, n)` | Makes a simulated disk fail after n more operations. |

Calls fail with a `clones.Error`, apart from `open`, `format` and a `merge` that's refused for conflicts. After `:disk_failed` or `:must_reopen`, close the store and open it again. A store has one owner, and does no locking. To use a disk of your own, implement `PageDisk`, from `studio/clones/disk`.

`open` and `format` fail with a `clones.OpenError`, which has that `error` and gives the `disk` back, even one that can't be copied. It prints as its error does, and a caller who doesn't want the disk can just let it pass. This opens a disk, or formats it if it holds no store:

```stet
import studio/clones { OpenError, Store }
import studio/clones/disk { PageDisk }

fn open_or_format<D: PageDisk>(take device: D) -> Store<D> {
  Store.open(device) catch OpenError { error: :not_a_store, disk: blank } { Store.format(blank) }
}
```

`:not_a_store` is also the answer for a store with another page size, or with both copies of its header damaged, so this would erase those. Opening with the wrong page size writes nothing, even if the disk once had that size.

If the power fails during `format`, the whole old store or the empty one is left. But **an interrupted format that changes the page size may leave the whole old store, the empty one, or none.**

A value can have any size, and a table's name up to 240 bytes. The other limits come from the page size, which can be from 512 to 32,768 bytes. With the default of 4,096, a key can have 998 bytes, a disk about 2 TB, and a store nearly 8 million tables. Besides its cache, an open store takes about 28 bytes of memory for each page that has been used, and several hundred for each table.

## Copying one entry
```stet
import studio/clones { SimulatedDisk, Store }

fn main() {
  var store = Store.format(SimulatedDisk(page_count: 1200))
  for name in ["catalog", "run"] { store.create(name) }
  store.put("catalog", "film", List.filled(4_000_000, 7))  // This takes 981 pages.

  // These share those pages.
  store.copy_entry("catalog", "film", "run", "intro")
  store.copy_entry("run", "intro", "run", "outro")
  if not store.copy_entry("catalog", "trailer", "run", "intro") { Console.print("No trailer yet.") }

  store.remove("catalog", "film")  // The run still has both of its copies.
  store.commit()
}
```

`copy_entry` adds or replaces the target's entry as a `put` would, and the two entries are independent afterward. The tables can be any live ones, or the same one. If the source key is missing, it returns false. That changes nothing and needs no room, and nor does copying an entry onto itself.

However large the value is, a copy reads and takes only a few pages, apart from freeing a value that it replaces. It fails as a `put` does, and refuses a target key that's too long even if the source key is missing. One that's refused for a missing table, a long key or a full disk has changed nothing.

## Seeing a run's changes, and merging them back
Keep a clone from the start of the run, as its **base**. The store doesn't remember who was cloned from whom.

```stet
import studio/clones { Conflicts, SimulatedDisk, Store }

fn main() {
  var store = Store.format(SimulatedDisk(page_count: 100_000))
  store.create("catalog")
  store.put("catalog", "moss.png", "1024x1024")
  store.clone("catalog", "base")
  store.clone("base", "run")

  // The run makes its changes, and the catalog moves on.
  store.put("run", "fern.png", "512x512")
  store.put("run", "moss.png", "2048x2048")
  store.put("catalog", "moss.png", "4096x4096")

  store.diff("base", "run", "", (key, difference) => {
    name = key.utf8_lossy()
    Console.print(match difference {
      :added(value) => "{name} was added as {value.utf8_lossy()}"
      :removed(value) => "{name} was removed, and had been {value.utf8_lossy()}"
      :changed(from, to) => "{name} went from {from.utf8_lossy()} to {to.utf8_lossy()}"
    })

    true  // Go on.
  })

  merged = store.merge("base", "run", "catalog") catch Conflicts { keys } {
    for key in keys { Console.print("The catalog has changed {key.utf8_lossy()} too, and keeps it.") }
    store.merge("base", "run", "catalog", on_conflict: :keep_target)
  }

  Console.print("{merged.added} added, {merged.changed} changed, {merged.removed} removed")
  for name in ["base", "run"] { store.delete(name) }
  while not store.reclaim(max_steps: 100) { store.commit() }
  store.commit()  // The merge isn't durable until a commit.
}
```

`diff` compares any two live tables by their bytes, with their uncommitted changes. It reads only the pages that they don't share, and the large values of entries that may differ.

`merge` looks at each key on which the base and the source differ, where a missing key counts as a value of its own. If the target agrees with the source, nothing is done. If it agrees with the base, it gets the source's value, or loses the key. Otherwise the key is a conflict:

| `on_conflict` | What happens |
|-|-|
| `:refuse`, the default | The merge fails with `clones.Conflicts`, whose `keys` has them all, sorted, even on a full disk. |
| `:keep_target` | The target keeps its side of each, and the rest is merged. |
| `:take_source` | The target gets the source's side of each, and the rest is merged. |

It returns how many of the target's entries were `added`, `changed` and `removed`, and the sorted keys of the `conflicts`. One table can be named more than once, so naming the target as the base makes it equal to the source. Large values are shared with the source, not copied.

**When a merge finds a large value of the base or the target damaged, it counts as different from every value that isn't shared with it.** So you can put a damaged value again in a run, and merge the repair back. Damage that it finds in the source's value, or in a leaf or branch that it needs, fails the merge. `diff` fails at any damaged value that it reads.

A merge that fails for conflicts, a full disk, a missing table or a damaged page has changed nothing, and the store can still be used. Only a failed disk or a forged page can make you reopen it. A merge needs room for a copy of each page that it changes, and holds the keys and small values that it brings over in memory till it ends.

## Damaged pages
A call that needs a live table's damaged page fails with `:damaged` and the page's number, and so does `report` if that table alone holds the page. The call has changed nothing, so you can go on and commit. Only a failed disk or a forged page can make you reopen the store. A removal that would leave its page less than a quarter full needs a neighboring page too, so it can fail though the key's own leaf is sound.

When the last reference to a damaged page is given up, the page is **kept back**, and the call goes on. So `reclaim` gets past it, and `put`, `remove` or a copy onto it repairs a key whose large value is damaged. The page is never freed or used again, and the report counts it in `damaged_pages`. The next commit makes that durable. For a deleted table, the report lists just the pages that `reclaim` will free, and counts a damaged one as shared until it's kept back.

A damaged page's pointers can't be read, so it keeps the references that it held. **The pages below it stay in use for good,** and the report counts them as shared, even when no table is left that reaches them. If a table's root is damaged, that's all the rest of its pages, including those that it shared with other tables.

**The store's own records outlast any one damaged page.** `open` gives the whole last commit, and repairs the page before it returns, so the store can then survive another. With two damaged at once, it may fail with `:damaged`.

**A bad sector counts as damage, if your disk says so.** Have its `read` fail with `unreadable_page`, a `DiskError` from `studio/clones/disk`, as in `fail unreadable_page`. Every call then treats that page as damaged. Any other failure of a read, and any failure of a write or a sync, is `:disk_failed`, and never gets a page kept back. On a `SimulatedDisk`, `make_unreadable(page)` gives a page a bad sector until it's next written.

## Stores that an earlier version saved
They open as they are, even full ones, and their tables can be deleted and reclaimed.
- They're safe from a wrong page size at once, unless the first page of that size is unreadable. From their first commit, they're safe even then. That commit reads the free pages in the disk's first 64 KB, and writes one more page for each former header or bad sector that it finds there.
- Their records are protected from the first commit that has room, even one that changes nothing. That takes four pages from the tables' room. Even a full disk has those, unless removals have used up what was kept for them. In that case, delete and reclaim a table and commit, and the commit after that has room.

## How it works
- **Counts are lazy.** A page's count is the number of pointers straight to it. Cloning raises only the root's. A write copies each shared page on its path, and only then raises the counts of that page's children (engine/pool.stet).
- **A commit overwrites nothing that the last one uses.** The counts and the list of roots are shadowed too, at a fixed depth, and one header points to both (engine/ledger.stet). So a clone's eight writes are a block of counts, a block of roots, a directory for each, two parity pages, and the header's two copies.
- **Parity protects those records.** One page is the exclusive or of all the directories, and another of all the blocks, so any one of them can be worked out from the rest (engine/parity.stet).
- **A deletion is a walk whose place is in the header.** It frees the pages that it holds the last reference to, and never enters a shared one (engine/release.stet). A page that it keeps back is saved with a mark in place of its count (engine/space.stet).
- **A copied entry points to its original's large value,** whose count goes up by one. So one table can hold several references to a value, which is its own if it holds them all (engine/report.stet).
- **A merge changes a clone of its target,** which takes the target's place at the end (engine/merge.stet). Meanwhile the allocator notes each count that changes, so a merge that fails can put them back without reading a page.

## Speed
test/large_catalog.stet times a catalog of a million assets, or as many as its argument says. These times are from one core, and include copying and checksumming the simulated disk's pages.

| Assets | Clone and commit | Put, in order | Get, at random | Put in a new clone | Delete, per page |
|-|-|-|-|-|-|
| 1 million | 4 µs | 0.4 µs | 0.8 µs | 6 µs | 1.3 µs |
| 10 million | 4 µs | 0.4 µs | 1.3 µs | 11 µs | 3 µs |

test/large_merge.stet counts the pages that are read after a fresh `open`, with values of 100 bytes.

| Assets | List 1 change | List 200 | Merge 200 | Merge all into an empty table |
|-|-|-|-|-|
| 1 million | 8 reads | 806 reads, 4 ms | 1,209 reads, 10 ms | 0.9 s |
| 10 million | 8 reads | 836 reads, 3 ms | 1,254 reads, 7 ms | 7 s |

test/large_copy.stet copies a film of 100 MB among a million assets, which reads 7 pages after a fresh `open`. Copying one large value to a million keys, in order, takes 0.4 µs for each.

## What's proved, and what isn't
Making a clone is proved to write the same few pages, whatever the catalog's size. The other main promises are **only tested**: that writing to one clone never changes another, that a page is freed exactly when its last reference is gone, and that a power failure leaves one whole commit. What's proved is many of the steps that those rest on.

All the proofs have these limits:
- They're about a store on a `SimulatedDisk` that gives back what it was given.
- Except where it's said below, they don't show that a call succeeds, or that it can't panic or hang.
- They go by the store's own records of each page's count of references, and of which pages the last commit uses. That those records are right is only tested.
- A table's **root** is the number of its top page. Pages can change in place, so a proof that a table keeps its root doesn't show that it keeps its entries. That's only tested.

**Proved about the calls:**
- **`clone`** doesn't touch the disk or the cache. If it succeeds, the new table has its source's root, whose count is one higher, and no other count has changed. If there was nothing else to commit, it and its commit write exactly eight pages (proved.stet). An earlier version's store has something to commit until its first commit.
- **`put`, `copy_entry` and `merge`** add and delete no table, and change no table's root but their target's.
- **A `put` or a `copy_entry` that's refused** for a missing table, a long key or a full disk changes no root or count, takes no page and doesn't stop partway. The same goes for a copy that returns false or is onto itself. A full disk never refuses a copy onto itself, and a copy to a key longer than `max_key_size()` always fails.
- **A `merge` that fails** has changed no root or count, unless it leaves the store needing to be reopened. One that's refused for conflicts, or that reports no entry added, changed or removed, also takes no page.
- **`diff`** changes no root or count.
- **`reclaim`** fails only if the disk has failed, or an earlier change stopped partway. Neither damage nor a full disk makes it fail.
- **`commit`** first writes only pages that the last commit doesn't use, until no table has a changed page left to write. Then it syncs, writes the header's first copy, syncs, writes the second and syncs. One that fails has done some of that, in the same order. Between commits, an open store writes nothing that the last commit uses.
- **`open`** never lets a table have the header's two pages, and keeps counts for no more pages than the size of the store's records allows. It checks both on every call.

**Proved about the steps inside them:**
- **Taking a page.** A page is handed out only if its count is 0, the last commit doesn't use it and it isn't kept back.
- **Counting.** Adding or dropping a reference changes that page's count by one, changes no other, and marks the count to be saved.
- **Freeing a page.** It can be used again at once, or, if the last commit uses it, when the next commit finishes. Each page that can be used is on offer just once. A page that's kept back is never freed, and is counted once in the total of those.
- **Changing a page** is allowed only if its count is 1 and the last commit doesn't use it, which is checked on every change. No other page's bytes change. Nothing else alters a page that's in use, even when it leaves the cache.
- **Copying a shared page** gives a new page with the same bytes, which can be changed. Each of its pointers raises that child's count by one, the original's falls by one, and no other count changes.
- **A step of a deletion** does one of two things, and if it fails, it has changed no count and kept nothing back.
  - It moves on in its page, past at most one pointer, and skips none. It drops that reference, or goes down to the child if that was the child's last. It frees its page on reaching the end, and frees no other.
  - Or it gives up on its page, and keeps it back if it held the only reference. That frees nothing, and changes no other count.
- **Saving.** The header, and a table's entry in the list of roots, each decode to what was encoded. A block of counts is written and read in full, with the marks of the pages that are kept back.
- **Writing and syncing.** Each write that these proofs speak of is one real write to the disk, of those bytes to that page, and each sync is a real one that succeeded (proved.stet).
- **Reading.** A read that fails with `unreadable_page` is reported as damage, and any other failed read marks the disk as failed (proved.stet).
- **Checking a page's layout** never panics, whatever its bytes.

**Checked at run time:** each page that's read from the disk is checked against its checksum, and a table's page also for its layout and for having a reference.

**Checked by the compiler:** a table's pages and counts can be changed only through engine/pool.stet, and only engine/device.stet can write to the disk. test/read_only.sh tries some other ways. `open` and `format` can fail only with the disk that they were given.

**Only tested:**
- That a write copies its path from the root down, and keeps each pointer when pages are split or joined. Clones stay apart only if it does, since a page with a count of 1 is still shared if a page above it is. The same goes for every count matching the number of pointers, so that no page is leaked or freed early.
- The tables' entries and their order, and the report.
- That `create`, `clone`, `remove`, `delete`, `reclaim` and `commit` leave the other tables' roots alone.
- That `reclaim` starts at a deleted table's root, and goes on to the end.
- Which keys `diff` lists, what a merge does with each key, and how many pages they read.
- What a copy returns and stores, that it stays independent of its original, how many pages it reads and takes, and that a missing source key needs no room.
- That a merge overwrites no page that was in use before it, that one which succeeds gives up just the target's old pages, and that the store can still be used after a merge meets a full disk or a damaged page.
- That a `put`, a copy or a removal that fails for a damaged page has changed nothing, and leaves the store usable.
- That only damaged pages are kept back, that each is still counted once after a power failure, and that a damaged value can be replaced or removed.
- That a full disk keeps enough room for a commit, and that a commit saves all the counts and roots that changed, and their parity, with a header that points to them, and frees just the old records that they replace.
- Recovery, which is the rest of `open` and all of `format`. That includes `open` accepting every genuine store, refusing a wrong page size, and repairing a damaged page of the records.
- That a page which was forged with a good checksum, before the store was opened, makes no call panic or hang. It fails with `:damaged` or goes unnoticed, and then it can give wrong answers, even in other tables.

Generated histories are compared with a model in which a clone is a full copy, and a separate reader recounts every reference from the disk's bytes. They use pages of 512 to 32,768 bytes, and up to 400 clones. The same checks run after a power failure at each read, write and sync of some writes, deletions, a merge and a copy, and of `open` and `format`, with unsynced pages kept, lost or torn. They also run with deleted tables' pages damaged, at any stage of a deletion. One merge is tried with the disk filling at each point, with each page damaged, and with each of its reads spoiled. Drawn puts, copies and removals run on a disk where a page goes bad at a drawn read.
