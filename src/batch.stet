// The stays in one part of a file. A batch has its own numbers for herds, paddocks and groups, so
// each core can fill one without waiting for the others.
//
// The groups are laid out along a route, in the hope that an animal's rows will follow it. A new
// group goes at the end. If the first of a mob to be listed had left it for a while, that scatters
// the mob's groups, so they're laid out again once an animal is seen to use only known ones.
part proofs/batch

import ./groups { Group, Groups }
import ./keys { KeyList, Keys, are_alike }
import ./records { HerdId, PaddockId }
import ./stays { Span, ends_no_later }

// One animal's stay in one paddock. The names are trimmed UTF-8, and none is blank.
pub data Row { animal: [u8], herd: [u8], paddock: [u8], stay: Span }

// Rows that follow each other and have the same tag and herd. Their runs end at runs_end, and
// last_stay is the one that ends last.
pub data Listing { runs_end: u32, herd: HerdId, last_stay: Span }

// Rows of one listing that follow the route through the stops first..end.
pub data Run { first: u32, end: u32 }

// From the stop `in_order_from` to this one, each stay begins no sooner than the last one ends.
pub data Stop { group: u32, in_order_from: u32 }

// `stop` is a group's latest. `laid` counts the rows that it was last laid out again with.
pub data Place { stop: u32, laid: u32 }

// There's a tag for each listing, and a place for each group.
pub type Batch {
  pub readonly tags: KeyList = KeyList.new(),
  pub readonly herds: Keys = Keys.new(),
  pub readonly paddocks: Keys = Keys.new(),
  pub readonly groups: Groups = Groups.new(),
  pub readonly places: List<Place> = [],
  pub readonly route: List<Stop> = [],
  pub readonly listings: List<Listing> = [],
  pub readonly runs: List<Run> = [],
  last_herd: u32 = 0,
  has_new_group: Bool = false,  // whether the last listing had one
}
  claim @tags.all.size == @listings.size
  claim is_route(@route, @places, @groups.all.size)
  claim are_runs(@listings, @runs, @route.size)
  claim is_in_order(@route, @groups.all)
  claim have_last_stays(@listings, @runs, @route, @groups.all)

// The listing has a row for the group.
pub spec fn Batch.holds(self, listing: Int, group: Group) -> Bool {
  any number, each in @groups.all {
    each == group and is_in_listing(@listings, @runs, @route, listing, number)
  }
}

pub fn Batch.new() -> Batch {
  claim result.listings.is_empty()

  Batch {}
}

// The numbers that a row was given, and whether it has the tag and herd of the row before.
pub data Added { herd: HerdId, group: u32, is_same_listing: Bool }

pub inline fn Batch.add(edit self, row: Row) -> ignorable Added {
  claim @listings.size == old @listings.size + Int(not result.is_same_listing)
  claim result.group < @groups.all.size and @groups.all[result.group].stay == row.stay

  // The row is filed under its own tag and paddock, and earlier rows keep theirs.
  claim (old @tags.all).is_prefix_of(@tags.all)
    and @tags.all.last() is some(tag)
    and tag == row.animal
  claim (old @paddocks.list.all).is_prefix_of(@paddocks.list.all)
  claim @paddocks.list.all.get(Int(@groups.all[result.group].paddock)) is some(name)
    and are_alike(name, row.paddock)

  // The same goes for its herd.
  claim @listings.last()?.herd == result.herd and @has_the_herds_of(old self)
  claim @herds.list.all.get(Int(result.herd)) is some(name) and are_alike(name, row.herd)

  // The last listing gets this stay, and nothing else is gained or lost.
  claim every listing in 0..@listings.size {
    every group: Group {
      @holds(listing, group)
        == ((old self).holds(listing, group)
          or listing == @listings.size - 1 and group == @groups.all[result.group])
    }
  }

  spec before = self
  if @herds.list.count() == 0 or @herds.list.get(@last_herd) != row.herd {
    @last_herd = @herds.add(row.herd)
  }

  herd = HerdId(@last_herd)
  is_same_listing = @listings.last()?.herd == herd and @tags.get(@listings.size - 1) == row.animal
  if not is_same_listing { @end_listing() }
  group = @add_group(Group { paddock: PaddockId(@paddocks.add(row.paddock)), stay: row.stay })
  stop = @places[group].stop
  spec (listings, runs) = (@listings, @runs)
  if is_same_listing and @runs[@runs.size - 1].end == stop {
    @runs[@runs.size - 1].end += 1
  } else {
    @runs.push(Run { first: stop, end: stop + 1 })
  }

  if is_same_listing {
    edit listing = @listings[@listings.size - 1]
    listing.runs_end = u32(@runs.size)
    listing.note_stay(row.stay)
  } else {
    @tags.push(row.animal)
    @listings.push(Listing { runs_end: u32(@runs.size), herd, last_stay: row.stay })
  }

  proof last_run_grows(listings, runs, @listings, @runs, @route, stop, stop + 1)
  prove every number in 0..@groups.all.size {
    passes(@route, stop, stop + 1, number) == (number == group)
  }

  prove every listing in 0..@listings.size {
    every number: Int {
      if is_in_listing(before.listings, before.runs, before.route, listing, number) {
        0 <= number < before.groups.all.size
      }
    }
  }

  Added { herd, group, is_same_listing }
}

// Returns the group's number. A new one goes at the end of the route.
inline fn Batch.add_group(edit self, group: Group) -> u32 {
  claim @groups.all.get(result) == group and (old @groups.all).is_prefix_of(@groups.all)
  claim @lists_the_same(old self)

  number = @groups.add(group)
  if number == @places.size {
    @places.push(Place { stop: add_stop(edit @route, @groups.all, number), laid: 0 })
    @has_new_group = true
  }

  number
}

// Returns the stops after that of the last row.
pub inline fn Batch.route_ahead(self) -> [Stop] {
  claim @runs.size > 0 and result == @route[@runs[@runs.size - 1].end..]

  @route[@runs[@runs.size - 1].end..]
}

// Adds `count` rows in which the last row's animal goes on along the route.
pub inline fn Batch.continue_run(edit self, count: Size) {
  require @runs.size > 0 and count <= @route.size - @runs[@runs.size - 1].end
  spec ahead = (old @route)[(old @runs)[old @runs.size - 1].end..]

  claim @has_the_herds_of(old self)

  // The last listing gets those stops' stays, and nothing else is gained or lost.
  claim @listings.size == old @listings.size and every listing in 0..@listings.size {
    every group: Group {
      @holds(listing, group)
        == ((old self).holds(listing, group)
          or listing == @listings.size - 1
            and any k in 0..count { @groups.all[ahead[k].group] == group })
    }
  }

  spec (listings, runs) = (@listings, @runs)
  first = @runs[@runs.size - 1].end
  var end = first + u32(count)
  @runs[@runs.size - 1].end = end
  edit listing = @listings[@listings.size - 1]
  spec (earlier, run_end) = (listing.last_stay, end)
  while end > first {
    invariant end <= run_end
      and is_last_of(listing.last_stay, earlier, @route, @groups.all, max(first, end), run_end)

    stop = @route[end - 1]
    listing.note_stay(@groups.all[stop.group].stay)
    end = stop.in_order_from
  }

  proof last_run_grows(listings, runs, @listings, @runs, @route, first, first + count)
  proof last_stay_moves_on(listings, runs, @listings, @runs, @route, @groups.all, first, run_end)
}

inline fn Listing.note_stay(edit self, stay: Span) {
  if stay.end_key() >= @last_stay.end_key() { @last_stay = stay }
}

inline fn add_stop(edit route: List<Stop>, groups: [Group], group: u32) -> u32 {
  proved require is_in_order(route, groups), group < groups.size
  claim result == old route.size and route.size == result + 1 and route[result].group == group
  claim (old route).is_prefix_of(route)
  claim is_in_order(route, groups)

  stop = u32(route.size)
  var in_order_from = stop
  if route.last() is some(last) and groups[last.group].stay.last <= groups[group].stay.first {
    in_order_from = last.in_order_from
  }

  route.push(Stop { group, in_order_from })
  stop
}

inline fn Batch.end_listing(edit self) {
  claim @lists_the_same(old self) and @has_the_herds_of(old self)

  first_run = if @listings.size < 2 { 0 } else { @listings[@listings.size - 2].runs_end }
  if not @has_new_group and @runs.size - first_run > 1 { @lay_out_again(first_run) }
  @has_new_group = false
}

// Adds the last listing's groups to the route, unless that would break up as long a listing.
fn Batch.lay_out_again(edit self, first_run: Size) {
  proved require @listings.size > 0, first_run == runs_start(@listings, @listings.size - 1)
  claim @lists_the_same(old self) and @has_the_herds_of(old self)

  length = u32(@runs[first_run..].sum(run => Int(run.end - run.first)))
  for run in @runs[first_run..] {
    if @route[run.first..run.end].any(stop => @places[stop.group].laid >= length) { return }
  }

  spec before = self
  first = u32(@route.size)
  for at in first_run..@runs.size {
    invariant every number: Int {
      passes(@route, first, @route.size, number)
        == runs_pass(before.runs, before.route, first_run, at, number)
    }

    lay_out(@runs[at], length, @groups.all, edit @route, edit @places)
  }

  @runs.truncate(first_run)
  @runs.push(Run { first, end: u32(@route.size) })
  @listings[@listings.size - 1].runs_end = u32(@runs.size)
  proof last_runs_are_replaced(before.listings, before.runs, before.route, @listings, @runs, @route)
}

// Copies a run's stops to the end of the route, and makes those its groups' latest.
inline fn lay_out(
  run: Run,
  laid: u32,
  groups: [Group],
  edit route: List<Stop>,
  edit places: [Place],
) {
  proved require run.first <= run.end <= route.size, is_route(route, places, groups.size)
  proved require is_in_order(route, groups)
  claim is_route(route, places, groups.size) and is_copied(old route, route, run.first, run.end)
  claim is_in_order(route, groups)

  for stop in run.first..run.end {
    group = route[stop].group
    places[group] = Place { stop: add_stop(edit route, groups, group), laid }
  }
}
