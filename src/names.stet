// Numbers the tags, herds and paddocks in the order that they're first seen.
//
// Ranches don't agree on capitals, and a paddock that was split in two by its spelling would hide
// contacts. So names that differ only in case, or in how an accent was typed, get the same number.
import printf
import unicode

const initial_slots = 16
const lookups_at_once = 32
const no_name = u32.max_value()

// Names that are waiting for their numbers, in one allocation.
pub type NameList { text: Text = "", bounds: List<Size> = [0] }

pub fn NameList.new() -> NameList { NameList {} }

pub fn NameList.count(self) -> Size { @bounds.size - 1 }

pub fn NameList.push(edit self, name: Str) {
  @text.add(name)
  @bounds.push(@text.size)
}

pub fn NameList.get(self, at: Int) -> Str { @text[@bounds[at]..@bounds[at + 1]] }

// With the hash in the slot, a search seldom reads a key that doesn't match.
type Slot { hash: u32 = 0, number: u32 = no_name }

// A hash table with open addressing. The number of slots is a power of two, and at least half of
// them are empty. Name n has the key keys[key_bounds[n]..key_bounds[n + 1]].
pub type Names {
  slots: List<Slot> = List.filled(initial_slots, Slot {}),
  keys: List<u8> = [],
  key_bounds: List<Size> = [0],
  spellings: List<Text> = [],
  originals: NameList = NameList.new(),
}

pub fn Names.new() -> Names { Names {} }

pub fn Names.count(self) -> Size { @spellings.size }

// Returns the name as it was first spelled, made safe to show in a terminal.
pub fn Names.spelling(self, number: u32) -> Str { @spellings[number] }

pub fn Names.find(self, name: Str) -> u32? {
  key = unicode.name_key(name)
  number = @slots[@find_slot(key, hash_of(key))].number
  if number == no_name { none } else { number }
}

// Adds each name in turn, and returns their numbers.
pub fn Names.add_all(edit self, names: NameList) -> List<u32> {
  var numbers = List<u32>()
  numbers.reserve(names.count())
  for start in 0..names.count() by lookups_at_once {
    end = min(start + lookups_at_once, names.count())
    @prefetch(names, start, end)
    for at in start..end { numbers.push(@add(names.get(at))) }
  }

  numbers
}

// Adds each of another table's names, and returns their numbers.
pub fn Names.add_from(edit self, other: Names) -> List<u32> { @add_all(other.originals) }

// A lookup reads a slot, then its key's bounds, and then the key, and in a large table each read
// misses the cache. Taking each step for many names at once lets those waits overlap.
fn Names.prefetch(self, names: NameList, start: Int, end: Int) {
  var hashes = [u32(0); lookups_at_once], likely = [no_name; lookups_at_once]
  mask = @slots.size - 1
  for k in 0..end - start {
    hashes[k] = hash_of(names.get(start + k))
    @slots.prefetch(Int(hashes[k]) & mask)
  }

  for k in 0..end - start {
    var at = Int(hashes[k]) & mask
    while @slots[at].number != no_name and @slots[at].hash != hashes[k] { at = (at + 1) & mask }
    likely[k] = @slots[at].number
    if likely[k] != no_name { @key_bounds.prefetch(likely[k]) }
  }

  for number in likely {
    if number == no_name { continue }
    @keys.prefetch(@key_bounds[number])
    @keys.prefetch(@key_bounds[number + 1] - 1)
  }
}

// Returns the name's number, and gives it the next one if it's new. The name must be trimmed.
pub fn Names.add(edit self, name: Str) -> u32 {
  // The table ignores the case of ASCII letters, so an ASCII name can be its own key.
  if name.is_ascii() { @add_key(name, name) } else { @add_key(unicode.name_key(name), name) }
}

fn Names.add_key(edit self, key: [u8], name: Str) -> u32 {
  hash = hash_of(key)
  at = @find_slot(key, hash)
  if @slots[at].number != no_name { return @slots[at].number }

  number = u32(@count())
  @slots[at] = Slot { hash, number }
  @keys.extend(key)
  @key_bounds.push(@keys.size)
  @originals.push(name)
  @spellings.push(printf.replace_control_chars(name))
  if @count() > @slots.size / 2 { @grow() }
  number
}

// Returns the slot that has the key, or else the empty one where it belongs.
fn Names.find_slot(self, key: [u8], hash: u32) -> Int {
  mask = @slots.size - 1
  var at = Int(hash) & mask
  loop {
    slot = @slots[at]
    if slot.number == no_name { return at }
    if slot.hash == hash {
      known = @keys[@key_bounds[slot.number]..@key_bounds[slot.number + 1]]
      if known == key or known.equals_no_case_ascii(key) { return at }
    }

    at = (at + 1) & mask
  }
}

fn Names.grow(edit self) {
  var larger = List.filled(2 * @slots.size, Slot {})
  mask = larger.size - 1
  for slot in @slots {
    if slot.number == no_name { continue }
    var at = Int(slot.hash) & mask
    while larger[at].number != no_name { at = (at + 1) & mask }
    larger[at] = slot
  }

  @slots = larger
}

// Hashes eight bytes at a time. The last word may overlap the one before it.
fn hash_of(key: [u8]) -> u32 {
  var hash = u64(key.size), last_word = u64(0)
  if key.size >= 8 {
    for at in 0..key.size - 8 by 8 { hash = mix(hash, key.load_le64(at)) }
    last_word = key.load_le64(key.size - 8)
  } else {
    for byte in key { last_word = (last_word << 8) | u64(byte) }
  }

  u32.wrap(mix(mix(hash, last_word), 0))
}

// Setting bit 5 of each byte makes a capital hash like its small letter.
inline fn mix(hash: u64, word: u64) -> u64 {
  factor = u64(0x9e37_79b9_7f4a_7c15)
  mixed = hash ^ (word | 0x2020_2020_2020_2020)
  (mixed *% factor) ^ mixed.mul_high(factor)
}
