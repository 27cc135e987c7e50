// Many short lists in one allocation.
import parallel

// Bucket n is items[bounds[n]..bounds[n + 1]]. When they were collected, items[k] was made from the
// source origins[k], and source i went to places[i].
pub type Buckets<T: Plain> {
  pub readonly items: List<T>,
  pub readonly bounds: List<u32>,
  pub readonly origins: ProofOnly<List<Int>>,
  pub readonly places: ProofOnly<List<Int>>,
}
  // The buckets share out the items, and none ends before it starts.
  claim @bounds.size > 0 and @bounds[0] == 0 and @bounds[@bounds.size - 1] == @items.size
  claim is_rising(@bounds)

pub spec fn is_rising(bounds: [u32]) -> Bool {
  every b in 0..bounds.size {
    every a in 0..b { bounds[a] <= bounds[b] }
  }
}

pub spec fn Buckets.has_place(self, bucket: Int, k: Int) -> Bool {
  0 <= bucket < @bounds.size - 1 and @bounds[bucket] <= k < @bounds[bucket + 1]
}

pub spec fn Buckets.items_in(self, bucket: Int) -> [T] {
  if 0 <= bucket < @bounds.size - 1 { @items[@bounds[bucket]..@bounds[bucket + 1]] } else { [] }
}

// A counting sort, which makes an item from each source. `blank` is any item, and is only a
// placeholder.
pub inline fn Buckets.collect<T: Plain, S>(
  count: Size,
  sources: [S],
  blank: T,
  bucket_of: pure fn(S) -> Size,
  item_of: pure fn(Size, S) -> T,
) -> Buckets<T> {
  claim result.bounds.size == count + 1
  claim result.places.size == sources.size and result.origins.size == result.items.size

  // No source is lost.
  claim every i, k in result.places { 0 <= k < result.items.size and result.origins[k] == i }

  // Each item was made from a source, and is in that one's bucket.
  claim every k, i in result.origins {
    0 <= i < sources.size
      and result.places[i] == k
      and result.has_place(bucket_of(sources[i]), k)
      and result.items[k] == item_of(i, sources[i])
  }

  // A bucket's items are in the order of their sources.
  claim every j in 0..sources.size {
    every i in 0..j {
      if bucket_of(sources[i]) == bucket_of(sources[j]) { result.places[i] < result.places[j] }
    }
  }

  // While the items are placed, bounds[n + 1] moves from the start of bucket n to its end.
  var bounds = List.filled(count + 2, u32(0))
  spec var keys = List<Int>()
  for i, source in sources {
    invariant every j in 0..i { keys[j] == bucket_of(sources[j]) and 0 <= keys[j] < count }

    bucket = bucket_of(source)
    bounds[bucket + 2] += 1
    spec keys = keys + [Int(bucket)]
  }

  for at in 2..bounds.size {
    invariant bounds.size == count + 2 and bounds[0] == 0 and bounds[1] == 0
    invariant every b in 0..count {
      bounds[b + 2] == keys.count_of(b) + if b + 2 < at { bounds[b + 1] } else { 0 }
    }

    invariant every b in 0..at {
      every a in 0..b { bounds[a] <= bounds[b] }
    }

    bounds[at] += bounds[at - 1]
  }

  var items = List.filled(bounds[count + 1], blank)
  spec starts = bounds
  spec var origins = range_list(0, items.size)
  spec var places = List<Int>()
  for i, source in sources {
    invariant bounds.size == count + 2 and bounds[0] == 0 and bounds[count + 1] == items.size
    invariant items.size == starts[count + 1] and origins.size == items.size and places.size == i
    invariant every b in 0..count { bounds[b + 1] == starts[b + 1] + keys[..i].count_of(b) }
    invariant every j in 0..i {
      starts[keys[j] + 1] <= places[j] < bounds[keys[j] + 1]
        and origins[places[j]] == j
        and items[places[j]] == item_of(j, sources[j])
    }

    invariant every b in 0..count {
      every k in starts[b + 1]..bounds[b + 1] {
        0 <= origins[k] < i and places[origins[k]] == k and keys[origins[k]] == b
      }
    }

    invariant every j in 0..i {
      every h in 0..j {
        if keys[h] == keys[j] { places[h] < places[j] }
      }
    }

    bucket = bucket_of(source)
    place = bounds[bucket + 1]
    prove keys[..i].count_of(keys[i]) < keys.count_of(keys[i])
    prove place < starts[bucket + 2]
    items[place] = item_of(i, source)
    bounds[bucket + 1] = place + 1
    spec origins = origins.with_item_at(place, i)
    spec places = places + [Int(place)]
  }

  prove every b in 0..count + 1 { bounds[b] == starts[b + 1] }
  prove every b in 0..count + 1 {
    every k in 0..starts[b + 1] { 0 <= origins[k] < sources.size and places[origins[k]] == k }
  }

  bounds.pop()
  Buckets { items, bounds, origins: proof_only(origins), places: proof_only(places) }
}

pub fn Buckets.count(self) -> Int { @bounds.size - 1 }

pub inline fn Buckets.bucket(self, at: Int) -> [T] {
  claim 0 <= at < @bounds.size - 1 and identical(result, @items_in(at))

  @buckets(at, at + 1)
}

// Returns the items of the buckets first..end.
pub inline fn Buckets.buckets(self, first: Int, end: Int) -> [T] {
  @items[@bounds[first]..@bounds[end]]
}

// Edits the buckets on all cores, and returns a result for each.
pub inline fn Buckets.map_each<T: Plain, R: Owned>(
  edit self,
  change: pure fn(edit [T]) -> R,
) -> List<R> {
  bounds = @bounds.map(bound => Int(bound))
  parallel.map_parts(edit @items, bounds, (_, edit bucket) => change(edit bucket))
}
