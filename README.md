# clones
Writable clones of tables, on a shadow-paged tree with lazy reference counts. SPEC.md has the brief.
