// A priority queue for many items that share few priorities. Only the priorities are kept in a
// heap, so it stays in the cache, and the items are written and read in runs.
pub type Agenda<P: Key, T> { priorities: Heap<P> = Heap(), batches: Map<P, List<T>> = Map() }

pub fn Agenda.new<P: Key, T>() -> Agenda<P, T> { Agenda {} }

pub fn Agenda.add<P: Key + Ordered + Plain, T>(edit self, priority: P, take item: T) {
  edit batch = @batches.get_or_insert(priority, [])
  if batch.is_empty() { @priorities.push(priority, (a, b) => a < b) }
  batch.push(item)
}

// Removes all the items that have the lowest priority number, in the order that they were added.
pub fn Agenda.take_first<P: Key + Ordered + Plain, T>(edit self) -> (P, List<T>)? {
  priority = try @priorities.pop((a, b) => a < b)
  (priority, @batches.swap_remove(priority) else panic("each priority has a batch"))
}
