import ../disk { SimulatedDisk }

fn small_device() -> Device<SimulatedDisk> { Device(SimulatedDisk(6, 512)) }

fn Cache.load(edit self, edit device: Device<SimulatedDisk>, page: Page) {
  if not @touch(page) { @fetch(edit device, page) }
}

type SmallPage = u32 where it < 6
type FewFrames = Int where 1 <= it <= 4
type Step = replace(SmallPage, u8) | change(SmallPage, u8) | move(SmallPage, SmallPage) | reopen

test "a cache of any size holds what a map does" (frames: FewFrames, steps: List<Step>) {
  var device = small_device(), cache = Cache(508, frames), model = Map<u32, u8>()
  for step in steps {
    match step {
      :replace(page, byte) => {
        cache.replace(edit device, page).fill(byte)
        model[page] = byte
      }
      :change(page, byte) => if model.has(page) {
        cache.load(edit device, page)
        cache.change(page).fill(byte)
        model[page] = byte
      }
      :move(from, to) => if from != to and model.swap_remove(from) is some(byte) {
        cache.load(edit device, from)
        cache.move(from, to)
        model[to] = byte
      }
      :reopen => {
        cache.flush(edit device)
        device.sync()
        device.disk.restart_with(_ => :lost)
        cache = Cache(508, frames)
      }
    }

    expect cache.frames.size <= frames
  }

  for page, byte in model {
    cache.load(edit device, page)
    expect cache.read(page) == [byte; 508]
  }
}

test "a page is written once, however often it changes, and not at all if it's forgotten" {
  var device = small_device(), cache = Cache(508, 4)
  cache.replace(edit device, 1).fill(1)
  cache.change(1).fill(2)
  cache.replace(edit device, 2).fill(3)
  cache.forget(2)
  cache.flush(edit device)
  cache.flush(edit device)
  expect (device.disk.reads, device.disk.writes) == (0, 1)
}

test "a forgotten page's memory is used again" {
  var device = small_device(), cache = Cache(508, 4)
  for page in 0..6 {
    cache.replace(edit device, u32(page)).fill(1)
    cache.forget(u32(page))
  }

  expect cache.memory.size == 512
}
