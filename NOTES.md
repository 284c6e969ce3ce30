# Notes

## Open questions about the spec
None.

## Rules that must always hold
1. Writing to one clone never changes another. Nor does replacing or removing a copied entry change its original, or the reverse.
2. A page is freed exactly when its last reference is gone: never sooner, and none is leaked, even if the power fails partway through a deletion. The one exception is a damaged page, which is kept back then. It's never freed or used again, it keeps the references that it still held, and it's counted exactly once after any power failure.
3. Making a clone writes the same few pages, whatever the catalog's size.
4. After a power failure, I get back all of my last commit, or all of the one that was under way, and never a mixture. That goes for one during `open` too, and `format` counts as a commit. The one exception is an interrupted `format` that changes the page size, which may also leave no store.
5. A deletion's steps are small. It can be finished after a restart, on a full disk or past a damaged page, and never frees a page that another table uses.
6. The pages that the report lists for a clone are just the ones that deleting it would free.
7. No bytes on the disk make a call panic or hang, even if their checksums are good.
8. I always get my disk back from a failed `open` or `format`.
9. A merge happens entirely or not at all, even if the disk fills or the power fails, and changes no table but its target.
10. I'm shown exactly the keys on which two tables differ, however their pages are laid out.
11. A call that fails for a missing table, a long key, conflicts, a full disk, or a damaged or unreadable page has changed nothing. None of those costs me my uncommitted work, and only a failed disk or a forged page may make me reopen the store.
12. Opening a disk with the wrong page size never harms its store. It fails with `:not_a_store`, and writes nothing.
13. One damaged or unreadable page of the store's own records never loses committed work. README.md says when a store that an earlier version saved gains this.

## Other rules
### Room and memory
- `:disk_full` comes while a few pages are still free. They're kept for the next commit, and for the copies that one removal needs. A merge may use a removal's pages only if it does nothing but remove entries.
- Putting the value that a key already has still copies its path. Removing a key that isn't there copies nothing.
- Replacing or removing a large value frees its pages in that call, and not in steps, unless another entry shares it.
- A large value that only one table's entries share is that table's own, and the report lists its pages once.
- A `put`, a `remove` or a copy keeps the nodes that it needs in memory. So a tiny cache can grow past `cache_pages`, to two pages for each level of a table and one more.
- A page can have 4,294,967,294 references. A call that would give a large value more fails with `:damaged`.

### Deleting
- A deleted table holds its pages until `reclaim` reaches them. A page that it shares with one live table isn't that table's own till then.
- Deleted tables are reclaimed one at a time, oldest first. After a restart, the one that was under way goes on, and the others may be in another order.
- The list of roots never shrinks. A new table reuses a reclaimed one's slot, so a deleted table counts toward `:too_many_tables` until it's reclaimed.

### Copying an entry
- A copy checks the source table, the target table and the target key's length, in that order, before it looks for the source key. A source key that's too long is just missing.
- A copy shares a value that's large under both keys, so damage to it shows in each entry. It reads any other and stores it as `put` would, in at most one page of its own.
- A copy from a missing key, or onto the entry itself, changes nothing and needs no room. Any other needs the room that a `put` of a small value does, and one more page if the target key makes the value large, even if that key already has the value.

### Comparing and merging
- `diff` compares bytes, with uncommitted changes. It reads only the pages that the two tables don't share, and the large values of entries that may differ. It fails at any damaged value that it reads.
- A merge reads a large value only to compare it with another of the same size that isn't shared with it, or to free it. It compares them a page at a time, the source's first, and stops at the first difference or damage.
- A large value of the base or the target that a merge finds damaged counts as different from every value that isn't shared with it. Damage that it finds in the source's value, or in a leaf or branch that it needs, fails it with `:damaged`, and then it lists no conflicts.
- A merge lists its conflicts even on a full disk.
- A merge copies even the uncommitted pages that it changes, and can't use the pages that it's about to free.
- A merge that's stopped by a full disk or a damaged page may have written to free pages. The next commit saves their counts, which can add to the store's own pages.

### Damaged and forged pages
- A removal that would leave its page less than a quarter full needs a neighboring page too, and fails if that's damaged.
- `report` and `own_pages` fail at a damaged page that a live table alone holds. For a deleted table, the report lists just the pages that `reclaim` will free, and counts a damaged one as shared until it's kept back.
- A deletion keeps back a page whose layout or pointers can't be right, as it does one with a bad checksum. It finds damage only by reading, so a page that's still in the cache is freed as usual. A failed disk never gets a page kept back.
- A page with a good checksum is reported as `:damaged` if its layout or its pointers can't be right. That includes a page that one `get`, `scan`, `own_pages` or `report` reaches twice, or that a `diff` or a `merge` reaches twice as it goes through one table. But copied entries share a large value, so a call may come to one as often as it has references. The page that's named is where that showed, and may not be the one at fault. It's page 0 if the store's own records disagree with each other.
- If a large value's pointer was forged to lead to a sound leaf or branch, `put` and `remove` of its key fail with `:damaged`, as does a merge or a copy that would free the value, and the store must be reopened. That page may be a table's, so it isn't kept back.

### Opening and formatting
- An `OpenError` prints as its error does.
- `open` has to stay quick, so it reads only the store's own records, and doesn't recount the references.
- `open` syncs the disk, and rewrites a copy of the header that's stale or damaged. So does `format`, to the store that it's about to replace.
- `open` repairs a damaged page of the store's own records in place, so such a page isn't kept back or reported. Damage to them while the store is open is found by the next `open`.
- On a smaller disk than a store was formatted on, `open` fails with `:damaged`, or with `:not_a_store` if it has fewer than two pages.
- `format` forgets which pages were kept back.
- `format` reads the disk's first 64 KB, to find and erase the headers of other page sizes, and overwrites any page there that's unreadable. That supposes that page n is at n times the page size.
- The first commit of an earlier version's store does the same with the free pages there, even if it changes nothing, and writes one more page for each former header or bad sector. Until then, rule 12 holds for that store only if the first page of the wrong size is readable.
