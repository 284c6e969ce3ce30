# Reviews
The second review's bug, and gaps 1, 2, 4 and 9, have since been fixed. README.md now gives gap 11 as a limit.

## 2027-01-07, of commit 4ae1fc3
**No bug was found.**

### What was tried
All of it went through the public calls, from another project that had added this package.
- 18,000 random histories of all the calls on tables and entries, against a model of my own, with about 200,000 power cuts and 1.9 million refusals for a full disk. Pages had 512 to 32,768 bytes, odd sizes too, disks from 40 pages, and caches from one page. Keys were empty, longest, all zeros or prefixes of each other, and values were on each side of the limit for a leaf. After each cut, deleting each table freed as many pages as were listed as its own, and none was leaked.
- 6,000 histories with bits flipped in live, deleted and free pages. No answer was wrong, no sound page was called damaged, and every deletion finished.
- About 2 million disks with up to eight forged pages and good checksums. Nothing panicked or hung.
- The limits: the largest disk (506,520,036 pages), the most tables (7,922,112, made, reopened and reclaimed in 12 s), and a value of 4.3 GB that was copied and read back.
- README.md's examples and the demo.

### For the owner to decide
These look deliberate, and no rule forbids them, but each could hurt a user. I saw each one, with pages of 4,096 bytes. The worst is first.
1. **One damaged page of the store's own records loses every table.** Commit a catalog of 1,000 entries, and flip a bit in any of the four pages that hold its counts and its list of roots. `open` fails with `:damaged`, and no call can get at the entries, though all their pages are sound. Only the header has a second copy. With both of those damaged, README.md's `open_or_format` erases the store, as it warns.
2. **A removal beside a damaged page loses all uncommitted work, in every table.** Damage the second leaf of that catalog, create another table and put an entry in it. Then remove the catalog's keys in order. The 26th, whose own leaf is sound, fails with `:damaged`. `commit` then fails with `:must_reopen`, and after reopening, the other table is gone. A merge survives such damage. README.md's "Damaged pages" doesn't warn of this.
3. **A merge or a copy replaces a sound value with a damaged one, and reports success.** The catalog and the base have a film of 40,000 bytes. The run puts one of 50,000, and a page of that is then damaged. `merge` reports one entry changed, or `copy_entry` returns true, and the catalog's film then fails with `:damaged`. The good film is freed along with the base.
4. **A repair can't be merged back.** Damage a film that the catalog, the base and the run share, and put the same film again in the run. The merge fails with `:damaged`, even with `:take_source`, as the old and new values have the same size.
5. **A clone's damaged root takes the whole catalog's room for good.** Clone a catalog of 100,000 entries, put one entry in the clone, and damage the clone's root. After both tables are deleted and reclaimed, 2,957 pages are still held, by "several tables", though none is left.
6. **`diff` and `merge` take minutes over a value that many keys share.** Copy a stand-in of 4 MB to a million keys, and clone a base and a run. In the run, copy an equal stand-in that was stored separately to the same keys. `diff` takes 289 s to list nothing, and `merge` 220 s to change nothing, though there are just two values to compare.
7. **A full disk can refuse the removal that would free half of it.** On a disk of 2,000 pages, clone a catalog of 10,000 entries, put a film of 981 pages in the clone, and fill the rest. Remove every 100th key from the clone, with a commit after each. The 23rd fails with `:disk_full`, and so does removing the film, since the earlier ones used up the pages that are kept for a removal. Deleting a table needs no room.
8. **A page's older contents pass its checksum.** Put back the bytes that a leaf's page had some commits earlier, as a disk that dropped a synced write would. `get` returns the old value with no error. `PageDisk` rules such a disk out, so this matters only for a disk of the user's own.

## 2027-01-07, second review, of commit 538a288
**One bug was found.** It loses committed data, but only in a narrow case, on a disk of the user's own.

### Bug: `open` with a file's former page size brings back an erased store, and destroys the current one
**Input.** Use a `PageDisk` over a file of 4,096,000 zero bytes, with page n at n times the page size. Close the store after each step.
1. Format it with pages of 4,096 bytes, create `old`, put a=1 and commit.
2. Format it with pages of 512 bytes, create `new`, put b=2 and commit. It now opens with 512, and has just `new`, with b=2.
3. Open it with pages of 4,096 bytes, as a tool that still has the earlier setting would. Change nothing.
4. Open it with pages of 512 bytes.

**The right answer.** Step 3 fails with `:not_a_store`, which README.md says is "the answer for a store with another page size". Step 4 has `new`, with b=2, since that was committed and nothing has been formatted or changed since.

**What it did.** Step 3 succeeds, and has the erased table `old`, with a=1. Step 4 fails with `:not_a_store`, so the committed store is lost.

**When it happens.** I saw it only while the new store was small. With one commit of values of 100 bytes, that was up to 4 entries after going from 4,096 to 512, up to 34 from 32,768 to 4,096, and up to 163 from 32,768 to 512. From 8,192 to 4,096, it happened straight after the format. A `SimulatedDisk` can't change its page size, so it can't show this.

### What was tried
The first review's histories and forgeries weren't repeated. This one used the public calls from another project, mostly on a disk over a real file. Nothing else went wrong.
- 4,500 random histories against a model, with about 18,000 single failures of a read, a write or a sync. Each was followed by reopening in a new process, with no power cut. Names were empty, longest, or had control characters or two spellings of an accent. Some values were the store's own first pages.
- In those, about 5,900 sessions ran on four earlier versions (0fbe9a4, 983b058, bf3391b and 38d1936). Today's opened all that they saved, went on with it, and leaked no page.
- 300 kills of a process that was cloning, merging, reclaiming and committing. Files that were cut short or had grown.
- 3,000 diffs of clones that had gained or lost ranges of keys, with a cache of one page. None read more pages than the two don't share.
- On a `SimulatedDisk`, merges of 2 million conflicts and of 2 million removals, 200,000 rounds of clone, merge and delete, and a chain of 8,000 clones of clones. Each took seconds, and the rounds didn't slow down or use up the disk.

### For the owner to decide
These add to the first review's list. I saw each one, with pages of 4,096 bytes.

9. **One page that can't be read stops every deletion.** Have a disk of your own fail each read of one leaf, as a real one does at a bad sector. Delete that table and then another. `reclaim` fails with `:disk_failed` after every reopening, so the second table is never freed, and `report` fails too. If the page is either copy of the header, both `open` and `format` fail, though the other copy is sound. A failed disk is deliberately not damage, but `PageDisk` doesn't say how to report a bad sector so that it counts as damage.
10. **A live table's damaged leaf can't be repaired.** Damage one leaf of a catalog of 1,000 entries, which takes 33 of them. `put`, `remove` and a copy onto such a key all fail with `:damaged`, and so does restoring the catalog by a merge from a sound table. `scan` and `report` fail too, and the error doesn't say which keys were lost.
11. **An interrupted `format` with larger pages can leave neither store.** Format a store's file again with pages of 16,384 bytes, and stop its first write halfway. `open` then fails with `:not_a_store` at both sizes. Rule 4 in NOTES.md makes no exception for this, though README.md counts a store with another page size as no store.
