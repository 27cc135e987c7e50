// Numbers the tags, herds and paddocks in the order that they're first seen.
//
// Ranches don't agree on capitals, and a paddock that was split in two by its spelling would hide
// contacts. So names that differ only in case, or in how an accent was typed, get the same number.
import printf
import unicode
import ./keys { KeyList, Keys }

// The table ignores the case of ASCII letters, so a name in printable ASCII is its own key and its
// own spelling. `spellings` has the others.
pub type NameTable { keys: Keys = Keys.new(), spellings: Map<u32, Text> = Map() }

pub fn NameTable.new() -> NameTable { NameTable {} }

pub fn NameTable.count(self) -> Size { @keys.list.count() }

// Adds each name in turn, and returns their numbers. They must be trimmed, and in UTF-8.
pub fn NameTable.add_all(edit self, names: KeyList) -> List<u32> {
  if is_printable_ascii(names.bytes) { return @keys.add_all(names) }
  List.filled_by(names.count(), at => @add(names.get(at)))
}

fn NameTable.add(edit self, bytes: [u8]) -> u32 {
  if is_printable_ascii(bytes) { return @keys.add(bytes) }
  (name, count) = (as_text(bytes), @count())
  number = @keys.add(unicode.name_key(name))
  if number == count { @spellings[number] = printf.replace_control_chars(name) }
  number
}

pub fn NameTable.finish(take self) -> Names {
  NameTable { keys, spellings } = take self
  Names { keys: keys.into_list(), spellings }
}

// The names without their hash table.
pub type Names { keys: KeyList, spellings: Map<u32, Text> }

pub fn Names.count(self) -> Size { @keys.count() }

// Returns the name as it was first spelled, made safe to show in a terminal.
pub fn Names.spelling(self, number: u32) -> Str { as_text(@spelling_bytes(number)) }

pub inline fn Names.spelling_bytes(self, number: u32) -> [u8] {
  if not @spellings.is_empty() and @spellings.get(number) is some(text) { return text.bytes }
  @keys.get(number)
}

// Returns how many columns the spelling takes.
pub inline fn Names.width(self, number: u32) -> Int {
  if not @spellings.is_empty() and @spellings.get(number) is some(text) {
    return unicode.display_width(text)
  }

  @keys.get(number).size
}

pub inline fn Names.prefetch(self, number: u32) { @keys.prefetch(number) }

pub fn Names.find(self, name: Str) -> u32? { @keys.find(unicode.name_key(name)) }

simd fn is_printable_ascii(bytes: [u8]) -> Bool {
  bytes.count(byte => byte -% ' ' > '~' - ' ') == 0
}

fn as_text(bytes: [u8]) -> Str { bytes.utf8() else panic("a name is checked as it's read") }
