# clones
Tables that can be cloned in constant time, whatever their size, so that each test run can have its own writable copy of a huge catalog. A table is a sorted map from bytes to bytes, kept as a shadow-paged B+ tree on a simulated disk. A clone shares its source's root, and copies pages only along the paths that it changes.

Add the package with `stet add DIR studio/clones`, where DIR is this folder.

```stet
import studio/clones { SimulatedDisk, Store }

fn main() {
  var store = Store.format(SimulatedDisk(page_count: 100_000))
  store.create("catalog")
  store.put("catalog", "textures/moss.png", "1024x1024")

  store.clone("catalog", "run 1")
  store.put("run 1", "textures/moss.png", "missing")  // The catalog doesn't change.
  store.commit()  // Nothing is durable until this.
  Console.print("{store.report()}")

  store.delete("run 1")
  while not store.reclaim(max_steps: 100) { store.commit() }
  store.commit()

  // The power fails, and the store opens as of its last commit.
  var disk = store.close()
  disk.restart()
  store = Store.open(disk)
  if store.get("catalog", "textures/moss.png") is some(value) { Console.print(value.utf8_lossy()) }
}
```

demo/main.stet goes further, and cuts the power in the middle of a deletion. Build it with `stet build demo/main.stet -o tmp/demo`, and run `tmp/demo`.

| Call | What it does |
|-|-|
| `Store.format(disk)`, `Store.open(disk)` | Start an empty store, or recover the last commit. Both take `cache_pages`, which is 16,384 by default. |
| `commit()`, `close()` | Make all changes durable as one, or drop them and give the disk back. |
| `create(name)`, `clone(source, name)`, `tables()` | Make and list tables. A clone costs its commit six page writes. |
| `get`, `put`, `remove`, `size` | Work on a table's entries, given its name. |
| `scan(name, first, visit)` | Visits entries in order from `first`, until `visit` returns false. |
| `delete(name)`, `reclaim(max_steps)` | Remove a table at once, and then free its pages, at most one in each step. `reclaim` returns true when it's done. |
| `own_pages(name)`, `report()` | List the pages that one table, or each, alone holds. |
| `clones.cut_power_after(edit store, n)` | Makes a simulated disk fail after n more operations. |

Calls fail with a `clones.Error`. After `:disk_failed` or `:must_reopen`, close the store and open it again. A store has one owner, and does no locking. To use a disk of your own, implement `PageDisk`, from `studio/clones/disk`.

A value can have any size, and a table's name up to 240 bytes. The other limits come from the page size, which can be from 512 to 32,768 bytes. With the default of 4,096, a key can have 998 bytes, a disk about 2 TB, and a store nearly 8 million tables. Besides its cache, an open store takes about 24 bytes of memory for each page that has been used.

## How it works
- **Counts are lazy.** A page's count is the number of pointers straight to it. Cloning raises only the root's. A write copies each shared page on its path, and only then raises the counts of that page's children (engine/pool.stet).
- **A commit overwrites nothing that the last one uses.** The counts and the list of roots are shadowed too, at a fixed depth, and one header points to both (engine/ledger.stet). So a clone's six writes are a block of counts, a block of roots, a directory for each, and the header's two copies.
- **A deletion is a walk whose place is in the header.** It frees the pages that it holds the last reference to, and never enters a shared one (engine/release.stet).

## Speed
test/large_catalog.stet times a catalog of a million assets, or as many as its argument says. These times are from one core, and include copying and checksumming the simulated disk's pages.

| Assets | Clone and commit | Put, in order | Get, at random | Put in a new clone | Delete, per page |
|-|-|-|-|-|-|
| 1 million | 3 µs | 0.4 µs | 0.8 µs | 6 µs | 1.3 µs |
| 10 million | 3 µs | 0.4 µs | 1.3 µs | 11 µs | 3 µs |

## What's proved, and what isn't
**Proved,** for calls that return:
- The allocator hands out only pages that, by its own records, have no references and aren't in the last commit.
- Adding or dropping a reference changes that page's count by one, changes no other, and marks it to be saved.
- A page becomes reusable when its count reaches 0, or, if the last commit uses it, when the next commit finishes. The allocator loses no free page, and lists none twice.
- `clone` doesn't touch the disk or the cache. If it succeeds, the new table has its source's root, whose count is one higher, and no other count has changed.
- A step of a deletion's walk frees at most one page and takes none, and changes no count if it fails.

**Checked at run time:** each change to a tree's page first checks that the page has one reference and isn't in the last commit. Each page that's read is checked against its checksum. That catches accidents, but a page that was forged with a good checksum can cause a panic or a wrong answer.

**Only tested:** that the trees add and drop the right references, and so that clones stay apart and no page is leaked or freed early; the six writes; the report; and all of recovery. Generated histories are compared with a model in which a clone is a full copy, and a separate reader recounts every reference from the disk's bytes. The same checks run after a power failure at each read, write and sync of some writes and deletions, with unsynced pages kept, lost or torn.
