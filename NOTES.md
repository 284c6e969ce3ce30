# Notes

## Open questions about the spec
None.

## Rules that must always hold
1. Writing to one clone never changes another. Nor does replacing or removing a copied entry change its original, or the reverse.
2. A page is freed exactly when its last reference is gone: never sooner, and none is leaked, even if the power fails partway through a deletion. The one exception is a damaged page, which is kept back then. It's never freed or used again, it keeps the references that it still held, and it's counted exactly once after any power failure.
3. Making a clone writes the same few pages, whatever the catalog's size.
4. After a power failure, I get back all of my last commit, or all of the one that was under way, and never a mixture. That goes for one during `open` too, and `format` counts as a commit. The one exception is an interrupted `format` that changes the page size, which may also leave no store.
5. A deletion's steps are small. It can be finished after a restart, on a full disk or past a damaged page, and never frees a page that another table uses.
6. The pages that the report lists for a clone are just the ones that deleting it would free.
7. No bytes on the disk make a call panic or hang, even if their checksums are good.
8. I always get my disk back from a failed `open` or `format`.
9. A merge happens entirely or not at all, even if the disk fills or the power fails, and changes no table but its target.
10. I'm shown exactly the keys on which two tables differ, however their pages are laid out.
11. A call that fails for a missing table, a long key, conflicts, a full disk, or a damaged or unreadable page has changed nothing. None of those costs me my uncommitted work, and only a failed disk or a forged page may make me reopen the store.
12. Opening a disk with the wrong page size never harms its store. It fails with `:not_a_store`, and writes nothing.
13. One damaged or unreadable page of the store's own records never loses committed work. README.md says when a store that an earlier version saved gains this.

## Other rules
- A clone is a table like any other, so it can be cloned, and can outlive its source.
- Making a clone and the steps of a deletion are durable only after a `commit`, like any other change.
- `open` has to stay quick, so it reads only the store's own records, and doesn't recount the references.
- A freed page that the last commit uses can't be used again until the next commit, so a commit may cure `:disk_full`. The report counts such a page as free.
- `:disk_full` comes while a few pages are still free. They're kept for the next commit, and for the copies that one removal needs.
- A deleted table holds its pages until `reclaim` reaches them. A page that it shares with one live table isn't that table's own till then.
- Deleted tables are reclaimed one at a time, oldest first. After a restart, the one that was under way goes on, and the others may be in another order.
- Replacing or removing a large value frees its pages in that call, and not in steps, unless another entry shares it.
- Putting the value that a key already has still copies its path. Removing a key that isn't there copies nothing.
- `open` syncs the disk, and rewrites a copy of the header that's stale or damaged. So does `format`, to the store that it's about to replace.
- `open` repairs a damaged page of the store's own records in place, so such a page isn't kept back or reported. Damage to them while the store is open is found by the next `open`.
- A page with a good checksum is reported as `:damaged` if its layout or its pointers can't be right. That includes a page that one `get`, `scan`, `own_pages` or `report` reaches twice, or that a `diff` or a `merge` reaches twice as it goes through one table. But copied entries share a large value, so a call may come to one as often as it has references. The page that's named is where that showed, and may not be the one at fault. It's page 0 if the store's own records disagree with each other.
- A deletion keeps back a page whose layout or pointers can't be right, as it does one with a bad checksum. It finds damage only by reading, so a page that's still in the cache is freed as usual.
- If a large value's pointer was forged to lead to a sound leaf or branch, `put` and `remove` of its key fail with `:damaged`, as does a merge or a copy that would free the value, and the store must be reopened. That page may be a table's, so it isn't kept back.
- A `put`, a `remove` or a copy keeps the nodes that it needs in memory. So a tiny cache can grow past `cache_pages`, to two pages for each level of a table and one more.
- `format` forgets which pages were kept back.
- `format` reads the disk's first 64 KB, to find and erase the headers of other page sizes, and blanks any page there that's unreadable. That supposes that page n is at n times the page size.
- Writing an unreadable page is taken to cure it, as it does on a disk that remaps bad sectors. The store doesn't read it back to check.
- A store keeps the number of pages that its disk had when it was formatted. On a smaller disk, `open` fails with `:damaged`, or with `:not_a_store` if it has fewer than two pages.
- The list of roots never shrinks. A new table reuses a reclaimed one's slot, so a deleted table counts toward `:too_many_tables` until it's reclaimed.
- A merge keeps the target's old pages until it has made all its changes. So it needs room for a copy of each page that it changes, even one that's uncommitted, and can't use the pages that it's about to free.
- A merge that only removes entries may use the pages that are kept for a removal, as `remove` may. Any other merge leaves them.
- A merge reads a large value only to compare it with another of the same size that isn't shared with it, or to free it. So it can bring over a damaged value without noticing, and can replace or remove one.
- A merge compares two large values a page at a time, the source's first, and stops at the first difference or damage. So it doesn't find damage in the source's that's further on than that.
- If damage fails a merge while it's finding its conflicts, it fails with `:damaged`, and lists none of them.
- A merge that's stopped by a full disk or a damaged page may have written to free pages. The next commit saves their counts, which can add to the store's own pages.
- A copy checks the source table, the target table and the target key's length, in that order, before it looks for the source key. A source key that's too long is just missing.
- A value is large if it doesn't fit in a leaf beside its key: with pages of 4,096 bytes, if the two have more than 1,010 bytes. A copy shares a value that's large under both keys. It reads any other and stores it as `put` would, in at most one page of its own.
- A copy doesn't read a value that it shares, so it can copy a damaged one without noticing. Damage to a shared value shows in each entry that has it.
- A copy needs the room that a `put` of a small value does, and one more page if the target key makes the value large. That holds even if the target key already has the value, unless it's the source entry itself.
- A large value that only one table's entries share is that table's own, and the report lists its pages once.
- `scan`, `diff` and `merge` take as long over a shared value as if each entry had its own.
- A page can have 4,294,967,294 references. A call that would give a large value more fails with `:damaged`.
