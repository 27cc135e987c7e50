// Many short lists in one allocation.
import parallel

// Bucket n is items[bounds[n]..bounds[n + 1]].
pub type Buckets<T: Plain> { pub readonly items: List<T>, pub readonly bounds: List<u32> }

// A counting sort. `fill` is called twice, and has to put the same items in the same buckets both
// times. `blank` is any item, and is only a placeholder.
pub inline fn Buckets.collect<T: Plain>(count: Size, blank: T, fill: fn(fn(Int, T))) -> Buckets<T> {
  // While the items are placed, bounds[n + 1] moves from the start of bucket n to its end.
  var bounds = List.filled(count + 2, u32(0))
  fill((bucket, _) => { bounds[bucket + 2] += 1 })
  for at in 2..bounds.size { bounds[at] += bounds[at - 1] }

  var items = List.filled(bounds[count + 1], blank)
  fill((bucket, item) => {
    items[bounds[bucket + 1]] = item
    bounds[bucket + 1] += 1
  })

  bounds.pop()
  Buckets { items, bounds }
}

pub fn Buckets.count(self) -> Int { @bounds.size - 1 }

pub inline fn Buckets.bucket(self, at: Int) -> [T] { @buckets(at, at + 1) }

// Returns the items of the buckets first..end.
pub inline fn Buckets.buckets(self, first: Int, end: Int) -> [T] {
  @items[@bounds[first]..@bounds[end]]
}

// Edits the buckets on all cores, and returns a result for each.
pub inline fn Buckets.map_each<T: Plain, R: Owned>(
  edit self,
  change: pure fn(edit [T]) -> R,
) -> List<R> {
  bounds = @bounds.map(bound => Int(bound))
  parallel.map_parts(edit @items, bounds, (_, edit bucket) => change(edit bucket))
}
