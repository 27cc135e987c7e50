// Many short lists in one allocation.
import parallel

// Bucket n is items[bounds[n]..bounds[n + 1]].
pub type Buckets<T: Plain> { pub readonly items: List<T>, bounds: List<u32> }

pub fn Buckets.new<T: Plain>() -> Buckets<T> { Buckets { items: [], bounds: [0] } }

// Adds an item to the bucket that the next `end_bucket` will close.
pub fn Buckets.push(edit self, take item: T) { @items.push(item) }

pub fn Buckets.end_bucket(edit self) { @bounds.push(u32(@items.size)) }

// A counting sort. `fill` is called twice, and has to put the same items in the same buckets both
// times. `blank` is any item, and is only a placeholder.
pub inline fn Buckets.collect<T: Plain>(count: Size, blank: T, fill: fn(fn(Int, T))) -> Buckets<T> {
  var bounds = List.filled(count + 1, u32(0))
  fill((bucket, _) => { bounds[bucket + 1] += 1 })
  for at in 0..count { bounds[at + 1] += bounds[at] }

  var items = List.filled(bounds[count], blank), next = copy bounds
  fill((bucket, item) => {
    items[next[bucket]] = item
    next[bucket] += 1
  })

  Buckets { items, bounds }
}

pub fn Buckets.count(self) -> Int { @bounds.size - 1 }

pub fn Buckets.bucket(self, at: Int) -> [T] { @items[@bounds[at]..@bounds[at + 1]] }

pub inline fn Buckets.edit_each(edit self, change: pure fn(edit [T])) {
  bounds = @bounds.map(bound => Int(bound))
  parallel.parts(edit @items, bounds, (_, edit bucket) => change(edit bucket))
}
