import ../disk { PageDisk, SimulatedDisk }

fn small_cache(frames: CacheSize) -> Cache<SimulatedDisk> { Cache(SimulatedDisk(6, 512), frames) }

type SmallPage = u32 where it < 6
type FewFrames = Int where 1 <= it <= 4
type Step = blank(SmallPage, u8) | change(SmallPage, u8) | move(SmallPage, SmallPage) | reopen

test "a cache of any size holds what a map does" (frames: FewFrames, steps: List<Step>) {
  var cache = small_cache(frames), model = Map<u32, u8>()
  for step in steps {
    match step {
      :blank(page, byte) => {
        edit body = cache.blank(page)
        expect body == [0; 508]
        body.fill(byte)
        model[page] = byte
      }
      :change(page, byte) => if model.has(page) {
        cache.change(page).fill(byte)
        model[page] = byte
      }
      :move(from, to) => if from != to and model.swap_remove(from) is some(byte) {
        cache.move(from, to)
        model[to] = byte
      }
      :reopen => {
        cache.flush()
        cache.disk.restart_with(_ => :lost)
        cache = Cache(cache.disk, frames)
      }
    }
  }

  for page, byte in model { expect cache.read(page) == [byte; 508] }
}

test "a page is written once, however often it changes, and not at all if it's forgotten" {
  var cache = small_cache(4)
  cache.blank(1).fill(1)
  cache.change(1).fill(2)
  cache.blank(2).fill(3)
  cache.forget(2)
  cache.flush()
  cache.flush()
  expect (cache.disk.reads, cache.disk.writes) == (0, 1)
}

test "a page that's torn, misplaced or never written is damaged" {
  var cache = small_cache(4), bytes = [u8(0); 512]
  cache.blank(1).fill(1)
  cache.flush()
  cache.disk.read(1, edit bytes)
  cache.disk.write(2, bytes)
  bytes[100] = 0
  cache.disk.write(1, bytes)
  cache.forget(1)
  page = u32(each(0..4))
  expect cache.read(page) fails :damaged(page)
}

test "a forgotten page's memory is used again" {
  var cache = small_cache(4)
  for page in 0..6 {
    cache.blank(u32(page)).fill(1)
    cache.forget(u32(page))
  }

  expect cache.memory.size == 512
}
