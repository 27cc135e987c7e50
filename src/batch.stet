// The stays in one part of a file. A batch has its own numbers for herds, paddocks and groups, so
// each core can fill one without waiting for the others.
import ./groups { Group, Groups }
import ./keys { KeyList, Keys }
import ./records { HerdId, PaddockId }
import ./stays { Span }

// One animal's stay in one paddock. The names are trimmed UTF-8, and none is blank.
pub data Row { animal: [u8], herd: [u8], paddock: [u8], stay: Span }

// Rows that follow each other and have the same tag. Their runs end at runs_end, and `herd` is that
// of the latest stay.
pub data Listing { runs_end: u32, herd: HerdId, latest_stay: Span }

// Rows of one listing that are in the groups first..end, in that order.
pub data Run { first: u32, end: u32 }

// There's a tag for each listing.
pub type Batch {
  pub readonly tags: KeyList = KeyList.new(),
  pub readonly herds: Keys = Keys.new(),
  pub readonly paddocks: Keys = Keys.new(),
  pub readonly groups: Groups = Groups.new(),
  pub readonly listings: List<Listing> = [],
  pub readonly runs: List<Run> = [],
}

pub fn Batch.new() -> Batch { Batch {} }

pub fn Batch.add(edit self, row: Row) {
  herd = HerdId(@herds.add(row.herd))
  group = @groups.add(Group { paddock: PaddockId(@paddocks.add(row.paddock)), stay: row.stay })
  if @listings.is_empty() or @tags.get(@listings.size - 1) != row.animal {
    @tags.push(row.animal)
    @runs.push(Run { first: group, end: group + 1 })
    @listings.push(Listing { runs_end: u32(@runs.size), herd, latest_stay: row.stay })
    return
  }

  edit run = @runs[@runs.size - 1]
  if run.end == group { run.end += 1 } else { @runs.push(Run { first: group, end: group + 1 }) }
  edit listing = @listings[@listings.size - 1]
  listing.runs_end = u32(@runs.size)
  if row.stay.sort_key() >= listing.latest_stay.sort_key() {
    (listing.herd, listing.latest_stay) = (herd, row.stay)
  }
}
