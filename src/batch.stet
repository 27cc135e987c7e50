// The stays in one part of a file. A batch has its own numbers for herds, paddocks and groups, so
// each core can fill one without waiting for the others.
//
// The groups are laid out along a route, in the hope that an animal's rows will follow it. A new
// group goes at the end. If the first of a mob to be listed had left it for a while, that scatters
// the mob's groups, so they're laid out again once an animal is seen to use only known ones.
import ./groups { Group, Groups }
import ./keys { KeyList, Keys }
import ./records { HerdId, PaddockId }
import ./stays { Span }

// One animal's stay in one paddock. The names are trimmed UTF-8, and none is blank.
pub data Row { animal: [u8], herd: [u8], paddock: [u8], stay: Span }

// Rows that follow each other and have the same tag. Their runs end at runs_end, and `herd` is that
// of the latest stay.
pub data Listing { runs_end: u32, herd: HerdId, latest_stay: Span }

// Rows of one listing that follow the route through the stops first..end.
pub data Run { first: u32, end: u32 }

// From the stop `in_order_from` to this one, each stay begins no sooner than the last one ends.
pub data Stop { group: u32, in_order_from: u32 }

// `stop` is a group's latest. `laid` counts the rows that it was last laid out again with.
pub data Place { stop: u32, laid: u32 }

// There's a tag for each listing, and a place for each group.
pub type Batch {
  pub readonly tags: KeyList = KeyList.new(),
  pub readonly herds: Keys = Keys.new(),
  pub readonly paddocks: Keys = Keys.new(),
  pub readonly groups: Groups = Groups.new(),
  pub readonly places: List<Place> = [],
  pub readonly route: List<Stop> = [],
  pub readonly listings: List<Listing> = [],
  pub readonly runs: List<Run> = [],
  last_herd: u32 = 0,
  has_new_group: Bool = false,  // whether the last listing had one
}

pub fn Batch.new() -> Batch { Batch {} }

// The numbers that a row was given, and whether it has the same tag as the row before.
pub data Added { herd: HerdId, group: u32, is_same_animal: Bool }

pub inline fn Batch.add(edit self, row: Row) -> ignorable Added {
  is_same_animal = not @listings.is_empty() and @tags.get(@listings.size - 1) == row.animal
  if not is_same_animal { @end_listing() }
  if @herds.list.count() == 0 or @herds.list.get(@last_herd) != row.herd {
    @last_herd = @herds.add(row.herd)
  }

  herd = HerdId(@last_herd)
  group = @groups.add(Group { paddock: PaddockId(@paddocks.add(row.paddock)), stay: row.stay })
  if group == @places.size {
    @places.push(Place { stop: @add_stop(group), laid: 0 })
    @has_new_group = true
  }

  stop = @places[group].stop
  if is_same_animal and @runs[@runs.size - 1].end == stop {
    @runs[@runs.size - 1].end += 1
  } else {
    @runs.push(Run { first: stop, end: stop + 1 })
  }

  if is_same_animal {
    @listings[@listings.size - 1].runs_end = u32(@runs.size)
    @note_stay(herd, row.stay)
  } else {
    @tags.push(row.animal)
    @listings.push(Listing { runs_end: u32(@runs.size), herd, latest_stay: row.stay })
  }

  Added { herd, group, is_same_animal }
}

// Returns the stops after that of the last row.
pub inline fn Batch.route_ahead(self) -> [Stop] { @route[@runs[@runs.size - 1].end..] }

// Adds `count` rows in which the last row's animal goes on along the route.
pub inline fn Batch.continue_run(edit self, herd: HerdId, count: Size) {
  first = @runs[@runs.size - 1].end
  var end = first + u32(count)
  @runs[@runs.size - 1].end = end
  while end > first {
    stop = @route[end - 1]
    @note_stay(herd, @groups.all[stop.group].stay)
    end = stop.in_order_from
  }
}

inline fn Batch.note_stay(edit self, herd: HerdId, stay: Span) {
  edit listing = @listings[@listings.size - 1]
  if stay.sort_key() >= listing.latest_stay.sort_key() {
    (listing.herd, listing.latest_stay) = (herd, stay)
  }
}

inline fn Batch.add_stop(edit self, group: u32) -> u32 {
  stop = u32(@route.size)
  var in_order_from = stop
  if @route.last() is some(last)
      and @groups.all[last.group].stay.last <= @groups.all[group].stay.first {
    in_order_from = last.in_order_from
  }

  @route.push(Stop { group, in_order_from })
  stop
}

inline fn Batch.end_listing(edit self) {
  first_run = if @listings.size < 2 { 0 } else { @listings[@listings.size - 2].runs_end }
  if not @has_new_group and @runs.size - first_run > 1 { @lay_out_again(first_run) }
  @has_new_group = false
}

// Adds the last listing's groups to the route, unless that would break up as long a listing.
fn Batch.lay_out_again(edit self, first_run: Size) {
  length = u32(@runs[first_run..].sum(run => Int(run.end - run.first)))
  for run in @runs[first_run..] {
    if @route[run.first..run.end].any(stop => @places[stop.group].laid >= length) { return }
  }

  first = u32(@route.size)
  for run in @runs.split_off(first_run) {
    for stop in run.first..run.end {
      group = @route[stop].group
      @places[group] = Place { stop: @add_stop(group), laid: length }
    }
  }

  @runs.push(Run { first, end: first + length })
  @listings[@listings.size - 1].runs_end = u32(@runs.size)
}
