import ../disk { SimulatedDisk }

fn small_device() -> Device<SimulatedDisk> { Device(SimulatedDisk(6, 512)) }

fn Cache.load(edit self, edit device: Device<SimulatedDisk>, page: Page) {
  if not @touch(page) { @fetch(edit device, page) }
}

type SmallPage = u32 where it < 6
type FewFrames = Int where 1 <= it <= 4
type Step = put(SmallPage, u8) | change(SmallPage, u8) | move(SmallPage, SmallPage) | reopen

test "a cache of any size holds what a map does" (frames: FewFrames, steps: List<Step>) {
  var device = small_device(), cache = Cache(508, frames), model = Map<u32, u8>()
  for step in steps {
    match step {
      :put(page, byte) => {
        cache.forget(page)
        cache.put(edit device, page, [byte; 508])
        model[page] = byte
      }
      :change(page, byte) => if model.has(page) {
        cache.load(edit device, page)
        cache.change(page).fill(byte)
        model[page] = byte
      }
      :move(from, to) => if from != to and model.swap_remove(from) is some(byte) {
        cache.load(edit device, from)
        cache.forget(to)
        cache.move(from, to)
        model[to] = byte
      }
      :reopen => {
        cache.flush(edit device)
        device.sync()
        var closed = device.close()
        closed.restart_with(_ => :lost)
        device = Device(closed)
        cache = Cache(508, frames)
      }
    }

    expect cache.frames.size <= frames
  }

  for page, byte in model {
    cache.load(edit device, page)
    expect cache.read(page) == [byte; 508]
  }
}

test "a page is written once, however often it changes, and not at all if it's forgotten" {
  var device = small_device(), cache = Cache(508, 4)
  cache.put(edit device, 1, [1; 508])
  cache.change(1).fill(2)
  cache.put(edit device, 2, [3; 508])
  cache.forget(2)
  cache.flush(edit device)
  cache.flush(edit device)
  expect (device.disk.reads, device.disk.writes) == (0, 1)
}

test "a forgotten page's memory is used again, and none of its bytes are left" {
  var device = small_device(), cache = Cache(508, 4)
  for page in 0..6 {
    cache.put(edit device, u32(page), [])
    expect cache.read(u32(page)) == [0; 508]
    cache.change(u32(page)).fill(1)
    cache.forget(u32(page))
  }

  expect cache.memory.size == 512
}
