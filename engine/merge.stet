// Brings the differences between a base and a source into a target, entirely or not at all.
//
// A merge first makes a plan, which only reads. It then changes a clone of the target, as a trial
// that the pool can undo. Only when that has worked does the clone take the target's place.

import ../disk { PageDisk }
import ./diff { Walk }
import ./errors { Error }
import ./node
import ./pool { Pool }
import ./tree { Tree }
import ./values
import ./visits { Visits }

// What to do with a key on which the base, the source and the target all differ.
pub type OnConflict = refuse | keep_target | take_source

// How a refused merge fails.
pub data Conflicts { keys: List<List<u8>> }  // Sorted.

Conflicts is Shown {
  fn text(self) -> Text {
    "the merge has {@keys.size.with_noun("conflict", "conflicts")}"
  }
}

// What a merge did to its target's entries.
pub data Merged {
  added: Size = 0,
  changed: Size = 0,
  removed: Size = 0,
  conflicts: List<List<u8>> = [],  // Their keys, sorted.
}

pub type Change =
  | put(List<u8>)     // With the source's cell.
  | remove(List<u8>)  // With the key.

// The changes are in key order, and the outcome is what they'll add up to.
pub data Plan { changes: List<Change> = [], outcome: Merged = Merged {} }

pub fn plan<D: PageDisk>(
  edit pool: Pool<D>,
  base: Tree,
  source: Tree,
  target: Tree,
  on_conflict: OnConflict,
) -> Plan fails Error | Conflicts {
  claim identical(pool.space, old pool.space)
  claim if succeeds {
    result.changes.size == result.outcome.added + result.outcome.changed + result.outcome.removed
  }

  var walk = Walk(base, source, first: []), planned = Plan {}

  // Each of the three comparisons may read a large value once, so each has its own visits.
  var source_and_base = Visits(), source_and_target = Visits(), base_and_target = Visits()
  while walk.next(edit pool) is some(found) {
    in_base = found.old_cell
    in_source = found.new_cell
    if source_agrees(edit pool, edit source_and_base, in_source, in_base) { continue }
    in_target = target.find(edit pool, found.key).cell(edit pool)
    if source_agrees(edit pool, edit source_and_target, in_source, in_target) { continue }

    // Damage to either of these two values makes a conflict, and doesn't fail the merge.
    if values.compare(edit pool, edit base_and_target, in_base, in_target) is not :equal {
      planned.outcome.conflicts.push(found.key)
      if on_conflict is not :take_source { continue }
    }

    if in_source is some(cell) {
      if in_target is none { planned.outcome.added += 1 } else { planned.outcome.changed += 1 }
      planned.changes.push(:put(cell))
    } else {
      planned.outcome.removed += 1
      planned.changes.push(:remove(found.key))
    }
  }

  if on_conflict is :refuse and not planned.outcome.conflicts.is_empty() {
    fail Conflicts { keys: take planned.outcome.conflicts }
  }

  planned
}

// Whether the source has the same value as the base or the target. Damage to the source's fails the
// merge. Damage to the other's counts as a difference, so that a repair can be merged over it.
inline fn source_agrees<D: PageDisk>(
  edit pool: Pool<D>,
  edit seen: Visits,
  in_source: [u8]?,
  in_other: [u8]?,
) -> Bool fails Error {
  match values.compare(edit pool, edit seen, first: in_source, second: in_other) {
    :equal => true
    :first_damaged(page) => fail Error.damaged(page)
    :different | :second_damaged => false
  }
}

// Returns a clone of the target with these changes, which can take up to `room` more pages. If it
// fails, it leaves references behind, so it has to be called in a trial.
//
// Unlike a put, it pins nothing. Damage may stop it halfway through a split, since undoing the
// trial throws the whole clone away.
pub fn changed_clone<D: PageDisk>(
  edit pool: Pool<D>,
  target: Tree,
  changes: [Change],
  room: Int,
) -> Tree fails Error {
  reserved = pool.space.available() - room
  var changed = target.clone(edit pool)
  for change in changes {
    key = match change {
      :put(cell) => node.key_of(cell)
      :remove(removed) => removed[..]
    }

    var path = changed.find(edit pool, key)
    if path.max_new_pages() > pool.space.available() - reserved { fail Error.disk_full }
    if change is :put(cell) {
      if node.pointer_of(cell) is some(chain) { pool.add_reference(chain) }
      changed.put_cell(edit pool, edit path, cell)
    } else {
      // The plan found this key, so only a forged page can hide it.
      if not path.is_found { fail Error.damaged(target.root) }
      changed.remove(edit pool, edit path)
    }
  }

  changed
}
