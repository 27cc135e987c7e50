// Numbers the tags, herds and paddocks in the order that they're first seen.
//
// Ranches don't agree on capitals, and a paddock that was split in two by its spelling would hide
// contacts. So names get the same number if they differ only in case, in how an accent or a space
// was typed, or in invisible characters.
import printf
import unicode
import ./keys { KeyList, Keys }

// Most names are their own keys and their own spellings. `spellings` has the others.
pub type NameTable { keys: Keys = Keys.new(), spellings: Map<u32, Text> = Map() }

pub fn NameTable.new() -> NameTable { NameTable {} }

pub fn NameTable.count(self) -> Size { @keys.list.count() }

// Adds each name in turn, and returns their numbers. They must be trimmed, and in UTF-8.
pub fn NameTable.add_all(edit self, names: KeyList) -> List<u32> {
  if is_own_key(names.bytes) { return @keys.add_all(names) }
  List.filled_by(names.count(), at => @add(names.get(at)))
}

fn NameTable.add(edit self, bytes: [u8]) -> u32 {
  if is_own_key(bytes) { return @keys.add(bytes) }
  (name, count) = (as_text(bytes), @count())
  number = @keys.add(key_of(name))
  if number == count { @spellings[number] = printf.replace_control_chars(name) }
  number
}

pub fn NameTable.finish(take self) -> Names {
  NameTable { keys, spellings } = take self
  Names { keys: keys.into_list(), spellings }
}

// The names without their hash table.
pub type Names { keys: KeyList, spellings: Map<u32, Text> }

pub fn Names.count(self) -> Size { @keys.count() }

// Returns the name as it was first spelled, made safe to show in a terminal.
pub fn Names.spelling(self, number: u32) -> Str { as_text(@spelling_bytes(number)) }

pub inline fn Names.spelling_bytes(self, number: u32) -> [u8] {
  if not @spellings.is_empty() and @spellings.get(number) is some(text) { return text.bytes }
  @keys.get(number)
}

// Returns how many columns the spelling takes.
pub inline fn Names.width(self, number: u32) -> Int {
  if not @spellings.is_empty() and @spellings.get(number) is some(text) {
    return unicode.display_width(text)
  }

  @keys.get(number).size
}

pub inline fn Names.prefetch(self, number: u32) { @keys.prefetch(number) }

pub fn Names.find(self, name: Str) -> u32? { @keys.find(key_of(name)) }

// Says whether the name has only white space and invisible characters. It must be in UTF-8.
pub inline fn is_blank(name: [u8]) -> Bool {
  if name.first() is some('!'..='~') { return false }
  as_text(name).chars.all(char => char.is_space() or is_invisible(char))
}

// Says whether the name, as it's matched, is a number such as 8.40003E+14. It must be trimmed, and
// in UTF-8.
pub inline fn is_rounded_number(name: [u8]) -> Bool {
  if not name.has('+') { return false }
  if is_own_key(name) { is_scientific(name) } else { is_scientific(key_of(as_text(name))) }
}

fn is_scientific(key: [u8]) -> Bool {
  (start, some(exponent)) = key.cut('+') else return false
  number = start.strip_suffix("E") else start.strip_suffix("e") else return false
  are_digits(exponent) and match number {
    ['0'..='9'] => true
    ['0'..='9', '.' | ',', ..] => are_digits(number[2..])
    else => false
  }
}

fn are_digits(bytes: [u8]) -> Bool { not bytes.is_empty() and bytes.all(byte => byte.is_digit()) }

fn key_of(name: Str) -> Text {
  var visible = ""
  for char in name.chars {
    if char.is_space() {
      if not visible.ends_with(" ") { visible.push(' ') }
    } else if not is_invisible(char) {
      visible.push_char(char)
    }
  }

  // This comes last, since an invisible character may have parted a letter from its accent.
  unicode.name_key(visible)
}

fn is_invisible(char: Char) -> Bool {
  char is '\u{ad}' | '\u{200b}'..='\u{200f}' | '\u{202a}'..='\u{202e}' | '\u{2060}' | '\u{feff}'
}

// The table ignores the case of ASCII letters, so a trimmed name needs no other key if it's
// printable ASCII with single spaces.
simd fn is_own_key(bytes: [u8]) -> Bool {
  bytes.count(byte => byte -% ' ' > '~' - ' ') == 0 and not bytes.contains("  ")
}

fn as_text(bytes: [u8]) -> Str { bytes.utf8() else panic("a name is checked as it's read") }
