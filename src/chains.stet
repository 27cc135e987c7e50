// Lists each contact with its chain.
import parallel
import ./buckets { Buckets }
import ./clashes
import ./contagion { Assumption }
import ./records { AnimalId, Records }
import ./report { Given }
import ./stays { Day, Incubation, date_of }
import ./trace { Trace }

// The chains can be far larger than the records, so they're passed on in pieces of about this size.
const piece_bytes = 128 << 10
const pieces_at_once = 8

const column_gap = 2
const arrow = " > "

pub fn write_contacts<E>(
  records: Records,
  assumption: Assumption,
  trace: Trace,
  given: Given,
  write: nonblocking fn([u8]) fails E,
) {
  proved require trace.is_right(records, assumption), clashes.has_none(records)

  if trace.herds.is_empty() { return }
  date_columns = DateColumn.all.filter(column => column.is_shown(given))
  var (contacts, chains) = parallel.both_complete(
    () => by_herd(records, trace),
    () => Chains.new(records, trace, date_columns, assumption.incubation),
  )
  tag_widths = contacts.map_each((edit own) => sort_and_measure(records, trace, edit own))
  widths = Widths {
    herd: column_width("herd", trace.herds.map(each => records.herds.width(u32(each.herd)))),
    tag: column_width("animal", tag_widths),
  }

  name_titles = "herd".pad_end(widths.herd) + "animal".pad_end(widths.tag)
  date_titles = date_columns.map(column => column.title.pad_end(column.width())).join("")
  write("\n{name_titles}{date_titles}chain\n")
  all = contacts.items
  piece_size = max(piece_bytes / (chains.longest + widths.herd + 2 * widths.tag), 1)
  batch_size = piece_size * pieces_at_once

  // One batch is written while the next is made.
  var batches = List.filled(2, List.filled(pieces_at_once, List<u8>()))
  _ = batches.pipeline(
    all.size.ceil_div(batch_size),
    (number, edit pieces) => {
      batch = all.chunk_up_to(number, batch_size)
      pieces.parallel_each((k, edit piece) => {
        own = batch[min(k * piece_size, batch.size)..].first_items(piece_size)

        // The pieces' sizes share a cache line, so each core works on its own in a local.
        var text = piece.take()
        text.clear()
        add_lines(records, chains, widths, own, edit text)
        piece = text
      })

      true
    },
    (_, edit pieces) => {
      for piece in pieces { write(piece) }
    },
  )
}

// `exposure` is a position in the trace's list of them.
type ListedContact { animal: AnimalId, exposure: u32 }

// Has a bucket for each of the trace's herds in turn, with its contacts in order of exposure.
fn by_herd(records: Records, trace: Trace) -> Buckets<ListedContact> {
  var places = List.filled(records.herd_count(), u32(0))
  for place, each in trace.herds { places[Int(each.herd)] = u32(place) }
  var contacts = List<ListedContact>()
  contacts.reserve(trace.animals.size)
  for at, exposure in trace.exposures {
    for animal in trace.animals_of(exposure) {
      if trace.listable[Int(animal)] { contacts.push(ListedContact { animal, exposure: u32(at) }) }
    }
  }

  Buckets.collect(
    trace.herds.size,
    contacts,
    ListedContact { animal: AnimalId(0), exposure: 0 },
    contact => places[Int(records.animals[contact.animal].herd)],
    (_, contact) => contact,
  )
}

// Puts each day's contacts in order of tag, and returns the width of the widest.
fn sort_and_measure(records: Records, trace: Trace, edit contacts: [ListedContact]) -> Int {
  for contact in contacts { records.tags.prefetch(u32(contact.animal)) }
  var keyed = contacts.map(contact => (records.tags.spelling_bytes(u32(contact.animal)), contact))
  var start = 0
  for (tag, _) in keyed { tag.prefetch(0) }
  for same_day in contacts.chunks_by(contact => trace.exposures[contact.exposure].day) {
    keyed[start..start + same_day.size].sort_by(each => each.0)
    start += same_day.size
  }

  for at, (_, contact) in keyed { contacts[at] = contact }
  contacts.map(contact => records.tags.width(u32(contact.animal))).max() else 0
}

// The widths of the columns of names.
type Widths { herd: Int, tag: Int }

// This includes the gap after the column.
fn column_width(title: Str, cell_widths: [Int]) -> Int {
  max(title.size, cell_widths.max() else 0) + column_gap
}

// The columns between a contact's tag and its chain.
table DateColumn | title: Str {
  exposed        | "exposed"
  onset          | "contagious from"
}

fn DateColumn.is_shown(self, given: Given) -> Bool { self is not :onset or given.incubation }

fn DateColumn.width(self) -> Int { column_width(@title, ["YYYY-MM-DD".size]) }

fn DateColumn.add_cell(self, exposed: Day, incubation: Incubation, edit out: Text) {
  day = match self {
    :exposed => some(exposed)
    :onset => stays.onset(exposed, incubation)
  }

  end = out.size + @width()
  if day is some(known) { out.add("{date_of(known)}") } else { out.add("never") }
  while out.size < end { out.push(' ') }
}

// A source's link is text[start..end], and the chain that ends with it has `size` bytes.
type LinkText { start: Size, end: Size, size: Size, previous: u32 }

// An exposure's own words, " (paddock, date)", are text[start..end]. `link` is its source's, and
// `day_number` counts the earlier days that have an exposure.
type Ending { start: Size, end: Size, link: u32, day_number: u32 }

// The words that chains are made of. The first link is the sick animal's tag, and there's an ending
// for each exposure. Few contacts are sources, so all this tends to stay in the cache.
type Chains {
  text: List<u8>,
  links: List<LinkText>,
  endings: List<Ending> = [],
  dates: Text = "",   // the cells of the date columns, for each day that has an exposure
  dates_size: Size,   // the bytes that one day takes there
  longest: Size = 0,  // the most bytes that a line's dates, source's chain and ending take
}

fn Chains.new(
  records: Records,
  trace: Trace,
  date_columns: [DateColumn],
  incubation: Incubation,
) -> Chains {
  sick = records.tags.spelling_bytes(u32(trace.animals[0]))
  first = LinkText { start: 0, end: sick.size, size: sick.size, previous: 0 }
  dates_size = date_columns.sum(column => column.width())
  var chains = Chains { text: copy sick, links: [first], dates_size }, links = Map<u32, u32>()
  links[0] = 0
  for same_day in trace.exposures.chunks_by(exposure => exposure.day) {
    day = same_day[0].day
    after_paddock = ", {date_of(day)})"
    day_number = u32(chains.dates.size / dates_size)
    for column in date_columns { column.add_cell(day, incubation, edit chains.dates) }
    for exposure in same_day {
      link = links.get_or_insert_by(
        exposure.source,
        () => chains.add_link(records, trace, exposure.source),
      )
      start = chains.text.size
      chains.text.extend(" (")
      chains.text.extend(records.paddocks.spelling_bytes(u32(exposure.paddock)))
      chains.text.extend(after_paddock)
      chains.endings.push(Ending { start, end: chains.text.size, link, day_number })
      size = dates_size + chains.links[link].size + chains.text.size - start
      chains.longest = max(chains.longest, size)
    }
  }

  chains
}

fn Chains.add_link(edit self, records: Records, trace: Trace, turn: u32) -> u32 {
  ending = @endings[trace.exposures.partition_point(exposure => exposure.end_turn <= turn)]
  start = @text.size
  @text.extend(arrow)
  @text.extend(records.tags.spelling_bytes(u32(trace.animals[turn])))
  @text.extend(copy @text[ending.start..ending.end])
  size = @links[ending.link].size + @text.size - start
  @links.push(LinkText { start, end: @text.size, size, previous: ending.link })
  u32(@links.size - 1)
}

inline fn Chains.dates_of(self, ending: Ending) -> [u8] {
  start = Int(ending.day_number) * @dates_size
  @dates.bytes[start..start + @dates_size]
}

// Fills `out`, from its end, with the chain that ends with a link.
inline fn Chains.fill(self, last: u32, edit out: [u8]) {
  var end = out.size, at = last
  while end > 0 {
    link = @links[at]
    start = end - (link.end - link.start)
    out[start..end].copy_from(@text[link.start..link.end])
    (end, at) = (start, link.previous)
  }
}

simd fn add_lines(
  records: Records,
  chains: Chains,
  widths: Widths,
  contacts: [ListedContact],
  edit out: List<u8>,
) {
  for contact in contacts {
    records.tags.prefetch(u32(contact.animal))
    chains.endings.prefetch(contact.exposure)
  }

  for contact in contacts {
    records.tags.spelling_bytes(u32(contact.animal)).prefetch(0)
    chains.text.prefetch(chains.endings[contact.exposure].start)
  }

  // Mob-mates have the same source, so its chain can often be copied from the line before.
  var last_link: u32? = none, last_chain = 0
  for contact in contacts {
    herd = records.animals[contact.animal].herd
    tag = records.tags.spelling_bytes(u32(contact.animal))
    ending = chains.endings[contact.exposure]
    out.extend(records.herds.spelling_bytes(u32(herd)))
    out.grow_by(widths.herd - records.herds.width(u32(herd)), ' ')
    out.extend(tag)
    out.grow_by(widths.tag - records.tags.width(u32(contact.animal)), ' ')
    out.extend(chains.dates_of(ending))

    (chain_start, chain_size) = (out.size, chains.links[ending.link].size)
    out.grow_by(chain_size, ' ')
    if last_link == ending.link {
      out.copy_items(last_chain, chain_start, chain_size)
    } else {
      chains.fill(ending.link, edit out[chain_start..])
    }

    out.extend(arrow)
    out.extend(tag)
    out.extend(chains.text[ending.start..ending.end])
    out.push('\n')
    (last_link, last_chain) = (ending.link, chain_start)
  }
}
