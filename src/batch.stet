// The stays in one part of a file. A batch has its own numbers for herds, paddocks and groups, so
// each core can fill one without waiting for the others.
import ./groups { Group, Groups }
import ./keys { KeyList, Keys }
import ./records { HerdId, PaddockId }
import ./stays { Span }

// One animal's stay in one paddock. The names are trimmed UTF-8, and none is blank.
pub data Row { animal: [u8], herd: [u8], paddock: [u8], stay: Span }

// Rows that follow each other and have the same tag. Their runs end at runs_end, and `herd` is that
// of the latest stay.
pub data Listing { runs_end: u32, herd: HerdId, latest_stay: Span }

// Rows of one listing that are in the groups first..end, in that order.
pub data Run { first: u32, end: u32 }

// There's a tag for each listing.
pub type Batch {
  pub readonly tags: KeyList = KeyList.new(),
  pub readonly herds: Keys = Keys.new(),
  pub readonly paddocks: Keys = Keys.new(),
  pub readonly groups: Groups = Groups.new(),
  pub readonly listings: List<Listing> = [],
  pub readonly runs: List<Run> = [],
  rising_from: List<u32> = [],  // for each group, the first from which the dates never go back
}

pub fn Batch.new() -> Batch { Batch {} }

// The numbers that a row was given, and whether it has the same tag as the row before.
pub data Added { herd: HerdId, group: u32, is_same_animal: Bool }

pub inline fn Batch.add(edit self, row: Row) -> ignorable Added {
  herd = HerdId(@herds.add(row.herd))
  group = @groups.add(Group { paddock: PaddockId(@paddocks.add(row.paddock)), stay: row.stay })
  if group == @rising_from.size {
    is_rising = group > 0 and @groups.all[group - 1].stay.sort_key() <= row.stay.sort_key()
    @rising_from.push(if is_rising { @rising_from[group - 1] } else { group })
  }

  is_same_animal = not @listings.is_empty() and @tags.get(@listings.size - 1) == row.animal
  if is_same_animal and @runs[@runs.size - 1].end == group {
    @runs[@runs.size - 1].end += 1
  } else {
    @runs.push(Run { first: group, end: group + 1 })
  }

  if is_same_animal {
    @listings[@listings.size - 1].runs_end = u32(@runs.size)
    @note_stay(herd, row.stay)
  } else {
    @tags.push(row.animal)
    @listings.push(Listing { runs_end: u32(@runs.size), herd, latest_stay: row.stay })
  }

  Added { herd, group, is_same_animal }
}

// Adds `count` rows that put the last row's animal in the groups after that row's.
pub inline fn Batch.continue_run(edit self, herd: HerdId, count: Size) {
  first = @runs[@runs.size - 1].end
  var end = first + u32(count)
  @runs[@runs.size - 1].end = end
  while end > first {
    @note_stay(herd, @groups.all[end - 1].stay)
    end = @rising_from[end - 1]
  }
}

inline fn Batch.note_stay(edit self, herd: HerdId, stay: Span) {
  edit listing = @listings[@listings.size - 1]
  if stay.sort_key() >= listing.latest_stay.sort_key() {
    (listing.herd, listing.latest_stay) = (herd, stay)
  }
}
