// Laws about several calls in a row, which are made here so that they can be proved.

import ./clones { Store }
import ./disk { PageDisk, SimulatedDisk, unreadable_page }
import ./engine/device { Device }
import ./engine/errors { Error }
import ./engine/pool { Pool }

// From a store with nothing to commit, whatever is in it, a clone and its commit write eight pages.
pub fn commit_a_clone<D: PageDisk>(edit store: Store<D>, source: Str, name: Str) fails Error {
  claim if succeeds and (old store).is_saved() {
    added = store.log()[(old store).log().size..]
    added.size == 11
      and (every at in 0..6 { added[at] is :write(_) })
      and added[6..] is [:sync, :write(0), :sync, :write(1), :sync]
  }

  store.clone(source, name)
  store.commit()
}

// Whatever a tree writes into a page that it's changing, no other pointer leads to that page, the
// last commit doesn't use it, and no other page's bytes or count change.
pub fn change_a_page<D: PageDisk>(edit pool: Pool<D>, page: u32, bytes: [u8]) fails Error {
  claim if succeeds {
    pool.space.count(page) == 1
      and not pool.space.is_committed(page)
      and pool.contents(page) == bytes
  }

  claim every other: u32 { other == page or pool.keeps(old pool, other) }
  claim identical(pool.space, old pool.space) and pool.spares_commit(old pool)

  pool.change(page).copy_from(bytes)
}

// The other claims see the disk through a device's record. These three tie that to the real calls.

pub fn write_a_page(edit device: Device<SimulatedDisk>, page: u32, body: [u8]) fails Error {
  claim before SimulatedDisk.write(_, written, bytes) {
    written == page and bytes.starts_with(body)
  }

  claim SimulatedDisk.write.calls.size == 1 and succeeds == SimulatedDisk.write returned _
  claim device.log == old device.log + [:write(page)] and device.bodies.get(page) == body

  device.write(page, body)
}

pub fn sync_the_disk(edit device: Device<SimulatedDisk>) fails Error {
  claim SimulatedDisk.write never called and succeeds == SimulatedDisk.sync returned _
  claim device.log == if succeeds { old device.log + [:sync] } else { old device.log }

  device.sync()
}

pub fn read_a_page(edit device: Device<SimulatedDisk>, page: u32, edit bytes: [u8]) fails Error {
  claim before SimulatedDisk.read(_, wanted, _) { wanted == page }
  claim SimulatedDisk.write never called and device.log == old device.log
  claim SimulatedDisk.read.calls.size == 1
  claim if SimulatedDisk.read returned _ { device.has_failed == old device.has_failed }
  claim every SimulatedDisk.read(_, _, _) failed problem {
    device.has_failed == (old device.has_failed or problem != unreadable_page)
      and (problem == unreadable_page) == (fails :damaged(_))
  }

  claim if succeeds {
    SimulatedDisk.read returned _ and device.bodies.get(page) == bytes[..device.body_size]
  }

  device.read_into(page, edit bytes)
}
