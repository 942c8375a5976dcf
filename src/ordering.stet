// Goes through a list in another order, without moving its items.
import parallel

// Each number from 0 up to the size is there just once.
pub spec fn has_each_once(order: [Int]) -> Bool {
  (every at in order { 0 <= at < order.size })
    and (every at in 0..order.size { order.has(at) })
    and every later in 0..order.size {
      every earlier in 0..later { order[earlier] != order[later] }
    }
}

// Returns the keys' places, from that of the least. Those that tie stay in order.
pub fn sorted_places(keys: [Int]) -> List<Int> {
  claim result.size == keys.size and has_each_once(result)
  claim every later in 0..result.size {
    every earlier in 0..later {
      (first, second) = (result[earlier], result[later])
      keys[first] < keys[second] or (keys[first] == keys[second] and first < second)
    }
  }

  var order = List.filled_by(keys.size, at => at)
  order.sort_by(at => keys[at])
  order
}

// Returns what `work` gives for 0, 1, 2 and so on. The cores start on those in the order given.
pub inline fn map_in<T: Owned>(order: [Int], work: pure fn(Int) -> T) -> List<T> {
  proved require has_each_once(order)
  claim result.size == order.size
  claim every at, item in result { identical(item, work(at)) }

  var numbered = parallel.map(order, at => (at, work(at)))
  numbered.sort_by(((at, _)) => at)
  prove every at in 0..numbered.size { numbered[at].0 >= at }
  prove every back in 0..numbered.size {
    numbered[numbered.size - 1 - back].0 <= numbered.size - 1 - back
  }

  var items = List<T>()
  for (_, item) in take numbered { items.push(item) }
  items
}
