# Notes

## Open questions about the spec
- **What is a table?** The spec doesn't say. Here it's one page tree: a sorted map from byte keys to byte values, with a name. A clone is a table like any other, so it can be cloned, and can outlive its source.
- **When does a change reach the disk?** Only `commit` makes changes durable, and it does so for all the tables at once. That goes for making a clone and for the steps of a deletion too.

## Rules that must always hold
1. Writing to one clone never changes another.
2. A page is freed exactly when its last reference is gone: never sooner, and none is leaked, even if the power fails partway through a deletion.
3. Making a clone writes the same few pages, whatever the catalog's size.
4. After a power failure, I get back all of my last commit, or all of the one that was under way, and never a mixture.
5. A deletion's steps are small, and it can always be finished, even after a restart or on a full disk.
6. The pages that the report lists for a clone are just the ones that deleting it would free.
