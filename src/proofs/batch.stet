// Which groups a listing's runs go through, and why laying them out again doesn't change that.
part of batch

// Each stop has a group, and each group's place is one of its stops.
spec fn is_route(route: [Stop], places: [Place], group_count: Int) -> Bool {
  places.size == group_count
    and (every stop in route { stop.group < group_count })
    and every number, place in places {
      route.get(place.stop) is some(stop) and stop.group == number
    }
}

// The listings share out the runs, and each has at least one.
spec fn are_runs(listings: [Listing], runs: [Run], stop_count: Int) -> Bool {
  runs_start(listings, listings.size) == runs.size
    and (every k, listing in listings { runs_start(listings, k) < listing.runs_end <= runs.size })
    and (every j in 0..listings.size {
      every i in 0..j { listings[i].runs_end < listings[j].runs_end }
    })
    and every run in runs { run.first <= run.end <= stop_count }
}

pub spec fn runs_start(listings: [Listing], listing: Int) -> Int {
  if listings.get(listing - 1) is some(before) { before.runs_end } else { 0 }
}

// One of the stops first..end is at the group with this number.
pub spec fn passes(route: [Stop], first: Int, end: Int, number: Int) -> Bool {
  any k, stop in route { first <= k < end and stop.group == number }
}

pub spec fn runs_pass(runs: [Run], route: [Stop], first: Int, end: Int, number: Int) -> Bool {
  any k, run in runs {
    first <= k < end and passes(route, run.first, run.end, number)
  }
}

pub spec fn is_in_listing(
  listings: [Listing],
  runs: [Run],
  route: [Stop],
  listing: Int,
  number: Int,
) -> Bool {
  opaque

  listings.get(listing) is some(own)
    and runs_pass(runs, route, runs_start(listings, listing), own.runs_end, number)
}

// No stay from a stop's `in_order_from` up to it ends later than its own.
spec fn is_in_order(route: [Stop], groups: [Group]) -> Bool {
  opaque

  (every stop in route { stop.group < groups.size }) and every k, stop in route {
    stop.in_order_from <= k and every j in stop.in_order_from..k {
      ends_no_later(groups[route[j].group].stay, groups[stop.group].stay)
    }
  }
}

// Each listing's last_stay is one of its stays, and none of them ends later.
spec fn have_last_stays(listings: [Listing], runs: [Run], route: [Stop], groups: [Group]) -> Bool {
  opaque

  every k, listing in listings {
    (any number, group in groups {
      is_in_listing(listings, runs, route, k, number) and group.stay == listing.last_stay
    })
      and every number, group in groups {
        if is_in_listing(listings, runs, route, k, number) {
          ends_no_later(group.stay, listing.last_stay)
        }
      }
  }
}

spec fn Batch.lists_the_same(self, before: Batch) -> Bool {
  @listings.size == before.listings.size and every listing in 0..@listings.size {
    every number: Int {
      is_in_listing(@listings, @runs, @route, listing, number)
        == is_in_listing(before.listings, before.runs, before.route, listing, number)
    }
  }
}

spec fn Batch.has_the_herds_of(self, before: Batch) -> Bool {
  before.herds.list.all.is_prefix_of(@herds.list.all)
    and every k, listing in before.listings { @listings.get(k)?.herd == listing.herd }
}

spec fn is_copied(before: [Stop], route: [Stop], first: Int, end: Int) -> Bool {
  0 <= first <= end <= before.size
    and route.size == before.size + end - first
    and before.is_prefix_of(route)
    and every k in before.size..route.size {
      route[k].group == before[first + k - before.size].group
    }
}

// The stops first..end were added to the last run or as a new one, perhaps in a new listing.
proof fn last_run_grows(
  listings: [Listing],
  runs: [Run],
  new_listings: [Listing],
  new_runs: [Run],
  route: [Stop],
  first: Int,
  end: Int,
) {
  require are_runs(listings, runs, route.size), 0 <= first <= end <= route.size
  require new_listings.size > 0, new_runs.size > 0, new_runs[new_runs.size - 1].end == end
  require 0 <= new_listings.size - listings.size <= new_runs.size - runs.size <= 1
  require every k in 0..new_listings.size - 1 { new_listings[k].runs_end == listings[k].runs_end }
  require new_listings[new_listings.size - 1].runs_end == new_runs.size
  require every k in 0..new_runs.size - 1 { new_runs[k] == runs[k] }
  require if new_runs.size > runs.size {
    new_runs[runs.size].first == first
  } else {
    new_runs[runs.size - 1].first == runs[runs.size - 1].first and runs[runs.size - 1].end == first
  }

  claim are_runs(new_listings, new_runs, route.size)
  claim every listing in 0..new_listings.size {
    every number: Int {
      is_in_listing(new_listings, new_runs, route, listing, number)
        == (is_in_listing(listings, runs, route, listing, number)
          or listing == new_listings.size - 1 and passes(route, first, end, number))
    }
  }
}

proof fn last_runs_are_replaced(
  listings: [Listing],
  runs: [Run],
  route: [Stop],
  new_listings: [Listing],
  new_runs: [Run],
  new_route: [Stop],
) {
  spec first_run = runs_start(listings, listings.size - 1)

  require are_runs(listings, runs, route.size), route.is_prefix_of(new_route)
  require new_listings.size == listings.size > 0, new_runs.size == first_run + 1
  require every k in 0..listings.size - 1 { new_listings[k].runs_end == listings[k].runs_end }
  require new_listings[listings.size - 1].runs_end == new_runs.size
  require every k in 0..first_run { new_runs[k] == runs[k] }
  require new_runs[first_run].first == route.size, new_runs[first_run].end == new_route.size
  require every number: Int {
    passes(new_route, route.size, new_route.size, number)
      == runs_pass(runs, route, first_run, runs.size, number)
  }

  claim are_runs(new_listings, new_runs, new_route.size)
  claim every listing in 0..listings.size {
    every number: Int {
      is_in_listing(new_listings, new_runs, new_route, listing, number)
        == is_in_listing(listings, runs, route, listing, number)
    }
  }
}

// Of `earlier` and the stays at the stops first..end, this is the one that ends last.
spec fn is_last_of(
  last: Span,
  earlier: Span,
  route: [Stop],
  groups: [Group],
  first: Int,
  end: Int,
) -> Bool {
  (last == earlier
      or any number, group in groups { passes(route, first, end, number) and group.stay == last })
    and ends_no_later(earlier, last)
    and every number, group in groups {
      if passes(route, first, end, number) { ends_no_later(group.stay, last) }
    }
}

proof fn last_stay_moves_on(
  listings: [Listing],
  runs: [Run],
  new_listings: [Listing],
  new_runs: [Run],
  route: [Stop],
  groups: [Group],
  first: Int,
  end: Int,
) {
  spec at = listings.size - 1

  require have_last_stays(listings, runs, route, groups), groups.size <= 1 << 48
  require new_listings.size == listings.size > 0
  require every k in 0..at { new_listings[k].last_stay == listings[k].last_stay }
  require is_last_of(new_listings[at].last_stay, listings[at].last_stay, route, groups, first, end)
  require every listing in 0..listings.size {
    every number: Int {
      is_in_listing(new_listings, new_runs, route, listing, number)
        == (is_in_listing(listings, runs, route, listing, number)
          or listing == at and passes(route, first, end, number))
    }
  }

  claim have_last_stays(new_listings, new_runs, route, groups)
}
