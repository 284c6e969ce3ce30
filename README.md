# clones
This package gives each test run its own writable copy of a huge catalog. It keeps tables, which are sorted maps from bytes to bytes, on a simulated disk or on one of your own. Cloning a table takes the same few microseconds whatever its size, because the clone shares its source's pages and copies only those that it changes.

## Getting started
Run `stet add DIR studio/clones` in your project, where DIR is this folder. Then save this as src/main.stet, and run it with `stet run`.

```stet
import studio/clones { SimulatedDisk, Store }

fn main() {
  var store = Store.format(SimulatedDisk(page_count: 1000))
  store.create("catalog")
  store.put("catalog", "moss.png", "1024x1024")

  store.clone("catalog", "run")
  store.put("run", "moss.png", "missing")
  store.commit()  // Nothing is durable until this.

  // The power fails, and the store opens as of its last commit.
  var disk = store.close()
  disk.restart()
  store = Store.open(disk)
  for name in store.tables() {
    if store.get(name, "moss.png") is some(value) { Console.print("{name}: {value.utf8_lossy()}") }
  }

  // When the run is over, its pages are freed in small steps.
  store.delete("run")
  while not store.reclaim(max_steps: 100) { store.commit() }
  store.commit()
  Console.print("{store.report()}")
}
```

It prints:

```text
catalog: 1024x1024
run: missing
held by           pages
catalog alone         1
several tables        0
the store itself      8
nothing (free)      991
```

demo/main.stet goes further, and cuts the power in the middle of a deletion. Run it in this folder with `stet run demo/main.stet`.

## The calls
| Call | What it does |
|-|-|
| `Store.format(disk)`, `Store.open(disk)` | They start an empty store, or recover the last commit. Both take `cache_pages`, which is 16,384 by default. |
| `commit()`, `close()` | They make all changes durable as one, or drop them and give the disk back. |
| `create(name)`, `clone(source, name)`, `tables()` | They make and list tables. A clone can be cloned, and can outlive its source. |
| `get`, `put`, `remove`, `size` | They work on a table's entries, given its name. |
| `scan(name, first, visit)` | It visits entries in order from the key `first`, until `visit` returns false. |
| `copy_entry(source, source_key, target, target_key)` | It puts the source key's value under the target key, in any table, or returns false if there is none. A large value is shared, so this takes only a few pages. |
| `diff(old, new, first, visit)` | It visits the keys on which any two tables differ, as `scan` does. |
| `merge(base, source, target, on_conflict)` | It makes the changes that lead from the base to the source in the target too, entirely or not at all. |
| `delete(name)`, `reclaim(max_steps)` | They remove a table at once, and then free at most one page in each step. `reclaim` returns true when it's done. |
| `own_pages(name)`, `report()` | They list the pages that one table, or each, alone holds. |
| `clones.cut_power_after(edit store, n)` | It makes a simulated disk fail after n more operations. |

A store has one owner, and does no locking.

## Sizes
A value can have any size, and a table's name can have 240 bytes. The other sizes depend on the disk's pages, which can have from 512 to 32,768 bytes. With the default of 4,096, a key can have 998 bytes, a disk about 2 TB, and a store nearly 8 million tables. A value is then **large** if it and its key have more than 1,010 bytes, and it gets pages of its own.

Besides its cache, an open store takes about 28 bytes of memory for each page that has been used, and several hundred for each table.

## Seeing a run's changes, and merging them back
The store doesn't remember which table was cloned from which. So keep a second clone from the start of the run, as its **base**.

```stet
import studio/clones { Conflicts, SimulatedDisk, Store }

fn main() {
  var store = Store.format(SimulatedDisk(page_count: 1000))
  store.create("catalog")
  store.put("catalog", "moss.png", "1024x1024")
  for name in ["base", "run"] { store.clone("catalog", name) }

  // The run makes its changes, and the catalog moves on.
  store.put("run", "fern.png", "512x512")
  store.put("run", "moss.png", "2048x2048")
  store.put("catalog", "moss.png", "4096x4096")

  store.diff("base", "run", "", (key, difference) => {
    name = key.utf8_lossy()
    Console.print(match difference {
      :added(value) => "{name} was added as {value.utf8_lossy()}"
      :removed(value) => "{name} was removed, and had been {value.utf8_lossy()}"
      :changed(from, to) => "{name} went from {from.utf8_lossy()} to {to.utf8_lossy()}"
    })

    true  // Go on.
  })

  merged = store.merge("base", "run", "catalog") catch Conflicts { keys } {
    for key in keys { Console.print("The catalog keeps its own {key.utf8_lossy()}") }
    store.merge("base", "run", "catalog", on_conflict: :keep_target)
  }

  store.commit()
  Console.print("{merged.added} added, {merged.changed} changed, {merged.removed} removed")
}
```

It prints:

```text
fern.png was added as 512x512
moss.png went from 1024x1024 to 2048x2048
The catalog keeps its own moss.png
1 added, 0 changed, 0 removed
```

`merge` looks at each key on which the base and the source differ, where a missing key counts as a value of its own. If the target agrees with the source, nothing is done. If it agrees with the base, it gets the source's side. Otherwise the key is a conflict:

| `on_conflict` | What happens |
|-|-|
| `:refuse`, the default | The merge fails with `clones.Conflicts`, whose `keys` has them all, sorted. |
| `:keep_target` | The target keeps its side of each, and the rest is merged. |
| `:take_source` | The target gets the source's side of each, and the rest is merged. |

The result counts the target's entries that were `added`, `changed` and `removed`, and has the sorted keys of the `conflicts`. One table can be named more than once, so naming the target as the base makes it equal to the source.

## When a call fails
Calls fail with a `clones.Error`. One that fails for a missing table, a long key, conflicts, a full disk or a damaged page has changed nothing, so you can go on and commit. After `:disk_failed` or `:must_reopen`, close the store and open it again.

Every page has a checksum. A call that needs a live table's damaged page fails with `:damaged` and the page's number. When the last reference to such a page goes, it's **kept back**: it's never used again, and the report counts it in `damaged_pages`. So `reclaim` gets past damage, and you can repair a damaged large value by replacing or removing it, or by merging in a run that has done so. If any one page of the store's own records is damaged, `open` repairs it from their **parity pages**.

`open` and `format` fail with a `clones.OpenError`, which has the `error` and gives the `disk` back. This opens a disk, or formats it if it holds no store:

```stet
import studio/clones { OpenError, Store }
import studio/clones/disk { PageDisk }

fn open_or_format<D: PageDisk>(take device: D) -> Store<D> {
  // This can erase a store: see :not_a_store under the limits below.
  Store.open(device) catch OpenError { error: :not_a_store, disk: blank } { Store.format(blank) }
}
```

## Your own disk, and older stores
To use your own disk, implement `PageDisk`, from `studio/clones/disk`. At a bad sector, have its `read` say `fail unreadable_page`, and the store treats that page as damaged. Any other failure is `:disk_failed`. On a `SimulatedDisk`, `make_unreadable(page)` gives a page a bad sector until it's next written.

A store that an earlier version saved opens as it is, even if it's full. It gains parity pages at its first commit that has four pages to spare, even one that changes nothing. If it lacks those four, delete and reclaim a table, and commit twice.

## Limits that can cost you data, room or time
A table is a tree of pages. Its **leaves** hold the entries, its **branches** lead to them, and its **root** is the page at the top.

These can cost you data:
- **A merge or a copy can replace a sound value with a damaged one, and succeed.** Neither checks a large value that it shares.
- **A live table's damaged leaf or branch can't be repaired.** The entries under it can't be read, replaced or removed, and a removal beside it may fail too. You can still delete the table.
- **Two damaged pages of the store's own records can lose every table,** since `open` may then fail.
- **`:not_a_store` doesn't always mean a blank disk.** It's also the answer for a store with another page size, or with both copies of its header damaged. Formatting erases those.
- **An interrupted `format` that changes the page size may leave no store.** Any other leaves the whole old store or the empty one.
- **A page's older contents pass its checksum.** So a disk that drops a synced write can give old answers with no error. A page that's forged with a good checksum can give wrong answers too, even in other tables.
- **Writing an unreadable page is taken to cure it,** as it does on a disk that remaps bad sectors. The store doesn't read it back, and may later give that page to a table.

These can cost you room or time:
- **The pages below one that's kept back stay in use for good,** and the report counts them as shared. So a clone's damaged root holds its source's pages, even after both are deleted.
- **A full disk can refuse even a removal that would free room,** since a removal copies pages first. Deleting and reclaiming a table needs no room.
- **A freed page that the last commit uses can't be reused until the next,** though the report counts it as free. So a commit may cure `:disk_full`.
- **A store can't grow.** It keeps the number of pages that it was formatted with, even on a larger disk.
- **`diff` and `merge` are slow over equal large values that many keys share.** Like `scan`, they read such a value again for each key.
- **A merge needs room for a copy of each page that it changes.** It also holds the keys and small values that it brings over in memory until it ends.

## Speed
These times are from one core, and include copying and checksumming the simulated disk's pages. The reads are counted after a fresh `open`.

| Job | 1 million entries | 10 million entries |
|-|-|-|
| Clone and commit | 3 µs | 3 µs |
| Put, in order | 0.3 µs | 0.3 µs |
| Get, at random | 0.7 µs | 1.4 µs |
| Put in a new clone | 3 µs | 7 µs |
| Delete, for each page freed | 1.2 µs | 2.3 µs |
| List 1 change | 8 reads | 8 reads |
| List 200 changes | 806 reads, 1 ms | 836 reads, 1 ms |
| Merge 200 changes | 1,209 reads, 3 ms | 1,254 reads, 3 ms |
| Merge all into an empty table | 0.2 s | 4 s |

Among a million entries, copying a value of 100 MB reads 7 pages, and copying one large value to a million keys takes 0.3 µs for each.

The figures come from large_catalog.stet, large_merge.stet and large_copy.stet in test/. To run one, use `stet build test/large_catalog.stet -o tmp/large && tmp/large 1000000`.

## What's proved, and what's only tested
Making a clone is proved to write the same few pages, whatever the catalog's size. The other main promises are **only tested**: that writing to one clone never changes another, that a page is freed exactly when its last reference is gone, and that a power failure leaves one whole commit.

### Proved
The proofs are about a `SimulatedDisk` that gives back what it was given. They go by the store's own count of each page's references, and its own record of which pages the last commit uses. Unless they say so, they don't show that a call succeeds, or that it can't panic or hang. A table that keeps its root isn't proved to keep its entries, since pages can change in place.

- **`clone`** doesn't touch the disk. If it succeeds, the new table has its source's root, and the only count that changes is that root's, by one. If there was nothing else to commit, it and its commit write exactly eight pages. That leaves out the first commit after opening a store that has no parity pages yet, such as an earlier version's.
- **`put`, `copy_entry` and `merge`** add and delete no table, and change no root but their target's. **`diff`** changes no root or count.
- **A `put` or a `copy_entry` that's refused** for a missing table, a long key or a full disk changes no root or count. Nor does a `merge` that fails, unless it leaves the store needing to be reopened.
- **`reclaim`** fails only if the disk has failed, or an earlier change stopped partway. Each step in a page gives up at most one of its pointers and skips none, or else leaves that page unfreed.
- **`commit`** first writes only pages that the last commit doesn't use, until no table has a changed page left. Then it syncs, and writes and syncs each copy of the header in turn. Between commits, an open store writes nothing that the last commit uses.
- **A page is handed out** only if its count is 0, the last commit doesn't use it and it isn't kept back.
- **Copying a shared page** gives a new one with the same bytes, adds a reference for each of its pointers, and takes one from the original.
- **The header and a table's saved name, root and size** decode to what was encoded, and a block of counts is written and read in full.

Two more rules are checked on every call: a page is changed only if its count is 1 and the last commit doesn't use it, and `open` keeps counts for no more pages than the size of the records allows. The compiler checks that only engine/pool.stet changes a table's pages and counts, and that only engine/device.stet writes to the disk. `stet prove --list-claims` lists the smaller claims too.

### Only tested
Everything else is only tested. That includes:
- The answers are right: the entries and their order, the report, and what a copy, a diff or a merge does with each key.
- Each count matches the pointers to its page, and a commit saves all that changed and always has room.
- `open` and `format` recover from a power failure, and `open` repairs the records.
- Damage never costs uncommitted work, and a forged page makes no call panic or hang.

Generated histories are compared with a model in which a clone is a full copy (tests/model.tests), and a separate reader recounts every reference from the disk's bytes (tests/audit.tests). The same checks run with pages damaged, and after a power failure at each read, write and sync of sample work. To run it all, use `stet prove --thorough` and `stet test --thorough --scripts`.

## How it works
clones.stet has the public calls, and the rest is in engine/.
- **Counts are lazy.** A page's count is the number of pointers straight to it. A write copies each shared page on its path (tree.stet), and only then raises the counts of that page's children (pool.stet).
- **One header points to the counts and the list of roots,** so they're committed together (ledger.stet). A clone's eight writes are a block of each, a directory for each block, two parity pages and the header's two copies.
- **Parity protects those records.** One page is the exclusive or of all the directories, and another of all the blocks (parity.stet). Opening a store checks and repairs them (startup.stet).
- **A deletion is a walk whose place is saved in the header.** It frees the pages that it holds the last reference to, and never enters a shared one (release.stet).
- **A merge changes a clone of its target,** which takes the target's place only at the end (merge.stet).
