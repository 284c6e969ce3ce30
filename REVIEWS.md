# Reviews

## 2027-01-07, of commit 4ae1fc3
**No bug was found.**

### What was tried
All of it went through the public calls, from another project that had added this package.
- 18,000 random histories of all the calls on tables and entries, against a model of my own, with about 200,000 power cuts and 1.9 million refusals for a full disk. Pages had 512 to 32,768 bytes, odd sizes too, disks from 40 pages, and caches from one page. Keys were empty, longest, all zeros or prefixes of each other, and values were on each side of the limit for a leaf. After each cut, deleting each table freed as many pages as were listed as its own, and none was leaked.
- 6,000 histories with bits flipped in live, deleted and free pages. No answer was wrong, no sound page was called damaged, and every deletion finished.
- About 2 million disks with up to eight forged pages and good checksums. Nothing panicked or hung.
- The limits: the largest disk (506,520,036 pages), the most tables (7,922,112, made, reopened and reclaimed in 12 s), and a value of 4.3 GB that was copied and read back.
- README.md's examples and the demo.

### For the owner to decide
These look deliberate, and no rule forbids them, but each could hurt a user. I saw each one, with pages of 4,096 bytes. The worst is first.
1. **One damaged page of the store's own records loses every table.** Commit a catalog of 1,000 entries, and flip a bit in any of the four pages that hold its counts and its list of roots. `open` fails with `:damaged`, and no call can get at the entries, though all their pages are sound. Only the header has a second copy. With both of those damaged, README.md's `open_or_format` erases the store, as it warns.
2. **A removal beside a damaged page loses all uncommitted work, in every table.** Damage the second leaf of that catalog, create another table and put an entry in it. Then remove the catalog's keys in order. The 26th, whose own leaf is sound, fails with `:damaged`. `commit` then fails with `:must_reopen`, and after reopening, the other table is gone. A merge survives such damage. README.md's "Damaged pages" doesn't warn of this.
3. **A merge or a copy replaces a sound value with a damaged one, and reports success.** The catalog and the base have a film of 40,000 bytes. The run puts one of 50,000, and a page of that is then damaged. `merge` reports one entry changed, or `copy_entry` returns true, and the catalog's film then fails with `:damaged`. The good film is freed along with the base.
4. **A repair can't be merged back.** Damage a film that the catalog, the base and the run share, and put the same film again in the run. The merge fails with `:damaged`, even with `:take_source`, as the old and new values have the same size.
5. **A clone's damaged root takes the whole catalog's room for good.** Clone a catalog of 100,000 entries, put one entry in the clone, and damage the clone's root. After both tables are deleted and reclaimed, 2,957 pages are still held, by "several tables", though none is left.
6. **`diff` and `merge` take minutes over a value that many keys share.** Copy a stand-in of 4 MB to a million keys, and clone a base and a run. In the run, copy an equal stand-in that was stored separately to the same keys. `diff` takes 289 s to list nothing, and `merge` 220 s to change nothing, though there are just two values to compare.
7. **A full disk can refuse the removal that would free half of it.** On a disk of 2,000 pages, clone a catalog of 10,000 entries, put a film of 981 pages in the clone, and fill the rest. Remove every 100th key from the clone, with a commit after each. The 23rd fails with `:disk_full`, and so does removing the film, since the earlier ones used up the pages that are kept for a removal. Deleting a table needs no room.
8. **A page's older contents pass its checksum.** Put back the bytes that a leaf's page had some commits earlier, as a disk that dropped a synced write would. `get` returns the old value with no error. `PageDisk` rules such a disk out, so this matters only for a disk of the user's own.
