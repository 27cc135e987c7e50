// What a trace knows about the animals and groups, as it goes forward through the days.
//
// An exposed animal waits in a queue until it's contagious, which only sets a bit for each of its
// groups. A later one is dealt with on the day that it arrives, and one that's already here is
// watched, so that it raises an alert at once.
//
// A search decides the order of a day's work. The `proved require` lines here stop it from exposing
// an animal that no chain reaches, and from leaving a day with work undone: see `is_day_done`.
part proofs/sweep

import ./bits { Bits, has_bit }
import ./contagion {
  Assumption, Link, contaminates, is_contagious, is_earliest, is_exposed_by, is_listable, leads_to,
  stands_in, wait_of,
}
import ./herds { ExposedHerd, Tally, are_right }
import ./index { Present, are_present, has_id }
import ./legs { Leg, Legs, Member, is_member }
import ./records { AnimalId, GroupId, PaddockId, Records, has_animal, is_distinct }
import ./stays { Day, Incubation, Linger, includes }

// `narrow` waits until there have been this many arrivals for each animal that it would look at.
const arrivals_per_animal = 8

pub type Sweep {
  pub readonly records: read Records,
  pub readonly assumption: Assumption,
  // each paddock's last contaminated day so far
  pub readonly last_contaminated: ProofOnly<List<Int>>,
  pub readonly today: Day,
  pub readonly unexposed_count: Int,
  states: List<State>,  // one for each animal
  carrying: Bits,  // the groups that have a contagious member
  reached: Bits,  // groups whose members have all been exposed
  watched: Bits,  // groups that have arrived, and are reported if a member turns contagious
  passed: List<u32>,  // for each paddock, what `Index.present` needs
  last_needed: List<Day>,  // for each paddock, a day after which no unexposed animal is there
  next_narrowing: Int,  // how few animals have to be left before it's worth doing again
  pub readonly tally: Tally,
  pub readonly incubating: Deque<Case> = Deque(),  // in order of exposure
  arrival_count: Int = 0,
  pub readonly newcomers: Newcomers = Newcomers {},
  pub readonly alerts: List<Alert> = [],
}
  claim @states.size == @records.animals.size
  claim @last_needed.size == @records.paddock_count()
    and @last_contaminated.size == @last_needed.size
  claim @unexposed_count == count_unexposed(@states)
  claim @today <= @assumption.until

  // An animal is marked once a chain can have exposed it, and no sooner.
  claim is_up_to_date(@records, @assumption, @states, @today)
  claim is_truly_contaminated(@records, @assumption, @last_contaminated, @today)
  claim has_past_contamination(@records, @assumption, @last_needed, @last_contaminated, @today)

  claim is_tallied(@records, @assumption, @states, @tally)

  // The rest mean what their comments say.
  claim knows_legs(@records.legs, @states)
  claim is_queue(@records, @assumption, @states, @incubating, @today)
  claim @assumption.incubation > 0 or @incubating.is_empty()
  claim are_carrying(@records.legs, @states, @incubating, @carrying)
  claim are_reached(@records.legs, @states, @reached)
  claim has_needs(@records, @states, @last_needed)
  claim have_arrived(@records, @watched, @today)
  claim only_passes_arrivals(@records, @passed, @today)

type State = exposed | has_one_leg | has_several_legs

// The animals that the last `reach` exposed.
pub type Newcomers {
  pub readonly animals: List<AnimalId> = [],  // in order
  pub readonly ends: List<Size> = [],  // where each of its groups' animals end
  carriers: List<AnimalId> = [],  // if they were wanted, a few that are in all the animals' groups
  members: List<Member> = [],  // room for `pick_unexposed`
}

// A contact that isn't contagious yet.
pub data Case { animal: AnimalId, exposed: Day }

// An animal that has just turned contagious is in a group that was being watched, and no longer is.
// The group may have left.
pub data Alert { newcomer: AnimalId, id: GroupId }

// How many groups to pass to `reach`, so that what it loads for them stays in the cache.
pub const groups_at_once = 32

pub spec fn Sweep.is_exposed(self, animal: Int) -> Bool { is_marked(@states, animal) }

pub spec fn Sweep.is_source(self, animal: Int) -> Bool {
  is_spreading(@states, @incubating, animal)
}

pub spec fn Sweep.is_here(self, id: Int) -> Bool {
  @records.groups.get(id) is some(group) and includes(group.stay, @today)
}

pub spec fn Sweep.paddock_of(self, id: Int) -> Int {
  if @records.groups.get(id) is some(group) { Int(group.paddock) } else { -1 }
}

pub spec fn Sweep.is_contaminated(self, paddock: Int) -> Bool {
  @last_contaminated.get(paddock) is some(last) and last >= @today
}

pub spec fn Sweep.needs(self, paddock: Int) -> Bool { is_wanted(@last_needed, paddock, @today) }

pub spec fn Sweep.carries(self, id: Int) -> Bool { @carrying.holds(id) }

// The group has a contagious member. Or it's on contaminated ground and there's no incubation, so
// it will have one by the end of the day.
pub spec fn Sweep.may_contaminate(self, id: Int) -> Bool {
  @carries(id) or @assumption.incubation == 0 and @is_contaminated(@paddock_of(id))
}

pub spec fn Sweep.has_reached(self, id: Int) -> Bool { @reached.holds(id) }

// The group is here, and its paddock isn't yet contaminated for as long as it would make it. It
// has a contagious member, or could get one without an alert.
pub spec fn Sweep.must_contaminate(self, id: Int) -> Bool {
  @is_here(id)
    and @needs(@paddock_of(id))
    and not is_covered(@records, @assumption.linger, @last_contaminated, id)
    and (@carrying.holds(id) or not @watched.holds(id))
}

// The group stands on contaminated ground, and hasn't been reached.
pub spec fn Sweep.must_reach(self, id: Int) -> Bool {
  @is_here(id)
    and @needs(@paddock_of(id))
    and @is_contaminated(@paddock_of(id))
    and not @reached.holds(id)
}

// The group is here and hasn't been reached, but `take_present` won't return it again.
pub spec fn Sweep.is_taken(self, id: Int) -> Bool {
  @is_here(id) and @records.index.is_passed(@passed, id) and not @reached.holds(id)
}

pub spec fn Sweep.is_day_done(self) -> Bool {
  every id in 0..@records.groups.size {
    not @must_contaminate(id) and not @must_reach(id) and not @is_taken(id)
  }
}

// All of the day's work is about the groups that arrive on it, or have an alert.
pub spec fn Sweep.has_only_news(self) -> Bool {
  every id, group in @records.groups {
    not @is_taken(id)
      and (group.stay.first == @today
        or (has_alert(@alerts, id) or not @must_contaminate(id)) and not @must_reach(id))
  }
}

pub spec fn Sweep.may_reach(self, ids: [GroupId]) -> Bool {
  every id in ids { @is_here(Int(id)) and @is_contaminated(@paddock_of(Int(id))) }
}

pub spec fn Sweep.has_exposed_all(self) -> Bool {
  every animal: Int {
    @is_exposed(animal) == is_exposed_by(@records, @assumption, animal, @assumption.until)
  }
}

pub spec fn has_alert(alerts: [Alert], id: Int) -> Bool {
  any alert in alerts { Int(alert.id) == id }
}

// The alert is about a contagious animal, and a group of its own that has arrived.
pub spec fn Sweep.is_true_alert(self, alert: Alert) -> Bool {
  @is_exposed(Int(alert.newcomer))
    and is_contagious(@records, @assumption, Int(alert.newcomer), @today)
    and @carries(Int(alert.id))
    and is_member(@records.legs.all, Int(alert.newcomer), Int(alert.id))
    and has_arrived(@records, Int(alert.id), @today)
}

pub spec fn Sweep.has_true_alerts(self) -> Bool {
  every alert in @alerts { @is_true_alert(alert) }
}

pub spec fn has_arrived(records: Records, id: Int, today: Day) -> Bool {
  records.groups.get(id) is some(group) and group.stay.first <= today
}

// Starts on the assumption's day, with only the sick animal exposed, and the alerts for that.
pub fn Sweep.new(records: Records, assumption: Assumption) -> Sweep {
  proved require assumption.since <= assumption.until
  claim identical(result.records, records) and result.assumption == assumption
  claim result.today == assumption.since
    and result.has_true_alerts()
    and result.incubating.is_empty()
  claim every animal: Int {
    result.is_exposed(animal) == (animal == Int(assumption.sick))
  }

  claim every last in result.last_contaminated { last == stays.first_day - 1 }
  claim every id in 0..records.groups.size {
    not result.is_taken(id) and (has_alert(result.alerts, id) or not result.must_contaminate(id))
  }

  var states = first_states(records), watched = present_groups(records, assumption.since)
  var carrying = Bits.new(records.groups.size), alerts = List<Alert>()
  states[Int(assumption.sick)] = :exposed
  carry(records.legs, [assumption.sick], edit carrying, edit watched, edit alerts)
  passed = List.filled(records.paddock_count(), u32(0))
  last_needed = List.filled(records.paddock_count(), stays.last_day)
  reached = Bits.new(records.groups.size)
  spec last_contaminated = last_needed.map(_ => Int(stays.first_day) - 1)
  proof index.nothing_is_passed(records.index, passed)
  proof start_is_up_to_date(records, assumption, states, last_needed, last_contaminated)
  Sweep {
    records,
    assumption,
    last_contaminated: proof_only(last_contaminated),
    today: assumption.since,
    unexposed_count: records.animals.size - 1,
    states,
    carrying,
    reached,
    watched,
    passed,
    last_needed,
    next_narrowing: records.animals.size / 2,
    tally: Tally.new(records, assumption),
    alerts,
  }
}

fn first_states(records: Records) -> List<State> {
  claim result.size == records.animals.size and count_unexposed(result) == result.size
  claim every animal, state in result {
    state is not :exposed and (state is :has_one_leg) == records.legs.has_one(animal)
  }

  List.filled_by(records.animals.size, animal => {
    if records.legs.of(AnimalId(animal)).size == 1 {
      State.has_one_leg
    } else {
      State.has_several_legs
    }
  })
}

fn present_groups(records: Records, day: Day) -> Bits {
  claim every id: Int {
    result.holds(id) == (records.groups.get(id) is some(group) and includes(group.stay, day))
  }

  var bits = Bits.new(records.groups.size), passed = List.filled(records.paddock_count(), u32(0))
  paddocks = List.filled_by(records.paddock_count(), number => PaddockId(u32(number)))
  proof index.nothing_is_passed(records.index, passed)
  prove every group in records.groups { paddocks[Int(group.paddock)] == group.paddock }
  found = records.index.present(records.groups, paddocks, day, edit passed)
  for done, each in found {
    invariant every id: Int {
      bits.holds(id) == any k in 0..done { Int(found[k].id) == id }
    }

    bits.add(Int(each.id))
  }

  bits
}

// Moves to the next day on which a group arrives or a contact turns contagious, since nobody is
// exposed on any other, and leaves the alerts for those contacts. Returns false if the trace has no
// such day, or there's nobody left to expose.
pub fn Sweep.advance(edit self) -> Bool {
  proved require @is_day_done()
  claim identical(@records, old @records) and @states == old @states

  // It only stops once every animal that a chain can reach in time has been exposed.
  claim result or @has_exposed_all()

  claim if result {
    @today > old @today and @has_only_news() and @has_true_alerts()
  }

  claim is_rest_of(@incubating, old @incubating)

  next = if @unexposed_count == 0 { none } else { @next_busy_day() }
  day = next else {
    proof nobody_is_left(self)
    return false
  }

  proof next_day_is_up_to_date(self, day)
  spec start = self
  @today = day
  contagious = take_contagious(edit @incubating, @assumption.incubation, day)
  @alerts.clear()
  carry(@records.legs, contagious, edit @carrying, edit @watched, edit @alerts)
  proof onsets_keep_claims(start, @incubating, contagious, @carrying, day)
  @arrival_count += @records.index.arriving(day).size
  if @unexposed_count <= min(@next_narrowing, @arrival_count / arrivals_per_animal) { @narrow() }
  true
}

fn Sweep.next_busy_day(self) -> Day? {
  claim match result {
    some(day) => @today < day <= @assumption.until and is_quiet(self, day - 1)
    none => is_quiet(self, @assumption.until)
  }

  if @incubating.first() is some(case)
      and stays.onset(case.exposed, @assumption.incubation) is some(onset)
      and onset <= @assumption.until {
    return @records.index.next_arrival(@today, onset) else onset
  }

  @records.index.next_arrival(@today, @assumption.until)
}

// Removes and returns the contacts whose incubation is over by the day.
fn take_contagious(edit cases: Deque<Case>, incubation: Incubation, day: Day) -> List<AnimalId> {
  claim have_left(old cases, cases, result, incubation, day)
  claim cases.size == 0 or day < cases[0].exposed + incubation

  var animals = List<AnimalId>()
  while cases.first() is some(case) and day - case.exposed >= incubation {
    animals.push(case.animal)
    cases.pop_front()
  }

  animals
}

// Once few animals are left to expose, most paddocks will never hold one of them again.
fn Sweep.narrow(edit self) {
  claim identical(@records, old @records)
  claim @last_needed.size == old @last_needed.size
  claim every paddock, last in @last_needed { last <= (old @last_needed)[paddock] }

  @next_narrowing = @unexposed_count / 2
  animals = @unexposed()
  var last_needed = List.filled(@last_needed.size, stays.first_day)
  for done, animal in animals {
    invariant every k in 0..done { has_needs_of(@records, Int(animals[k]), last_needed) }

    add_needs(@records, animal, edit last_needed, proof_only(@last_needed))
  }

  @last_needed = last_needed
}

inline fn add_needs(
  records: Records,
  animal: AnimalId,
  edit last_needed: [Day],
  _limits: ProofOnly<List<Day>>,
) {
  proved require is_below(last_needed, _limits), has_needs_of(records, Int(animal), _limits)
  claim is_below(old last_needed, last_needed) and is_below(last_needed, _limits)
  claim has_needs_of(records, Int(animal), last_needed)

  own = records.legs.of(animal)
  for done, leg in own {
    invariant every k in 0..done {
      every id in Int(own[k].first)..Int(own[k].first) + own[k].length {
        has_need(records, id, last_needed)
      }
    }

    spec earlier = last_needed
    for group in records.groups[leg.first..leg.end()] {
      invariant is_below(earlier, last_needed) and is_below(last_needed, _limits)

      edit last = last_needed[Int(group.paddock)]
      last = max(last, group.stay.last)
    }
  }
}

// Returns the herds that have contacts, in the order to examine them.
pub fn Sweep.herds(self) -> List<ExposedHerd> {
  proved require @has_exposed_all()
  claim are_right(@records, @assumption, result)

  unexposed = @unexposed().filter(animal => @tally.listable[Int(animal)])
  @tally.ranked(@records, unexposed, @still_incubating())
}

// The sweep may have stopped early, so some in the queue may be contagious by the last day.
fn Sweep.still_incubating(self) -> List<AnimalId> {
  proved require @has_exposed_all()
  claim herds.is_difference(
    result,
    herds.contacts(@records, @assumption),
    herds.contagious_contacts(@records, @assumption),
  )

  proof cases_wait(self, @assumption.until)
  var animals = List<AnimalId>()
  for done, case in @incubating {
    invariant every number: Int {
      has_animal(animals, number) == any k in 0..done {
        Int(@incubating[k].animal) == number
          and is_listable(@records, @assumption, number)
          and @assumption.until - @incubating[k].exposed < @assumption.incubation
      }
    }

    prove not has_animal(animals, Int(case.animal))
    if not @tally.listable[Int(case.animal)] { continue }
    if @assumption.until - case.exposed < @assumption.incubation { animals.push(case.animal) }
  }

  proof others_are_contagious(self, @assumption.until)
  prove every number: Int {
    if @is_exposed(number) and not is_contagious(@records, @assumption, number, @assumption.until) {
      any k in 0..@incubating.size { Int(@incubating[k].animal) == number }
    }
  }

  prove every number: Int {
    has_animal(animals, number)
      == (@is_exposed(number)
        and is_listable(@records, @assumption, number)
        and not is_contagious(@records, @assumption, number, @assumption.until))
  }

  animals
}

simd fn Sweep.unexposed(self) -> List<AnimalId> {
  claim every animal in result { Int(animal) < @states.size and not @is_exposed(Int(animal)) }
  claim every number in 0..@states.size {
    @is_exposed(number) or any animal in result { Int(animal) == number }
  }

  claim every j in 0..result.size {
    every i in 0..j { result[i] < result[j] }
  }

  var found = List<AnimalId>()
  for start in 0..@states.size by 32 {
    block = @states[start..].first_items(32)
    if block.count(state => state is not :exposed) == 0 { continue }
    for k, state in block {
      invariant lists_unexposed(@states, start + k, found)

      if state is not :exposed { found.push(AnimalId(start + k)) }
    }
  }

  found
}

// Says whether a contact is contagious on the day that it's exposed.
pub inline fn Sweep.spreads_at_once(self) -> Bool { @assumption.incubation == 0 }

// Says whether contaminating the paddock could still expose anybody.
pub inline fn Sweep.is_needed(self, paddock: PaddockId) -> Bool {
  claim result == @needs(Int(paddock))

  @last_needed[Int(paddock)] >= @today
}

pub inline fn Sweep.is_carrying(self, id: GroupId) -> Bool {
  claim result == @carries(Int(id))
  claim if result {
    any animal in 0..@states.size {
      @is_source(animal) and is_member(@records.legs.all, animal, Int(id))
    }
  }

  @carrying.has(Int(id))
}

pub inline fn Sweep.watch(edit self, id: GroupId) {
  proved require has_arrived(@records, Int(id), @today)
  claim identical(@records, old @records)
  claim @carries(Int(id)) or not @must_contaminate(Int(id))
  claim every other in 0..@records.groups.size {
    (old self).must_contaminate(other) or not @must_contaminate(other)
  }

  @watched.add(Int(id))
}

// Notes, for the proofs, that the search has taken a group to contaminate its paddock from today.
pub inline fn Sweep.note_contamination(edit self, _id: GroupId) {
  proved require @is_here(Int(_id)), @may_contaminate(Int(_id))
  spec paddock = (old self).paddock_of(Int(_id))
  claim identical(@records, old @records)
  claim @last_contaminated == (old @last_contaminated).with_item_at(
    paddock,
    max(
      (old @last_contaminated)[paddock],
      contamination_end(@records, @assumption.linger, Int(_id)),
    ),
  )

  spec last =
    max(@last_contaminated[paddock], contamination_end(@records, @assumption.linger, Int(_id)))
  proof group_contaminates(self, Int(_id))
  @last_contaminated = proof_only(@last_contaminated.with_item_at(paddock, last))
}

// The last day on which a group with a contagious member contaminates its paddock.
pub spec fn contamination_end(records: Records, linger: Linger, id: Int) -> Int {
  group = records.groups.get(id) else return stays.last_day
  min(group.stay.last + linger, stays.last_day)
}

// Returns the groups that are in the paddocks today and may have unexposed members. The caller has
// to reach them all, since they won't be returned again.
pub fn Sweep.take_present(edit self, paddocks: [PaddockId]) -> List<Present> {
  claim identical(@records, old @records)
  claim are_present(@records.groups, paddocks, @today, result)
  claim every id, group in @records.groups {
    if @is_taken(id) or @must_reach(id) and paddocks.has(group.paddock) {
      has_id(result, id) or (old self).is_taken(id)
    }
  }

  var found = @records.index.present(@records.groups, paddocks, @today, edit @passed)
  found.retain(each => not @reached.has(Int(each.id)))
  found
}

// Exposes the rest of each group's members, and says so in `newcomers` and `alerts`.
pub simd fn Sweep.reach(edit self, ids: [GroupId], in_row_order: Bool) {
  proved require @may_reach(ids)
  claim identical(@records, old @records)
  claim every id: Int {
    @has_reached(id) == ((old self).has_reached(id) or any each in ids { Int(each) == id })
  }

  // The newcomers are those that were exposed, each once, and today is the earliest that it can be.
  claim every animal: Int {
    @is_exposed(animal) == ((old self).is_exposed(animal) or has_animal(@newcomers.animals, animal))
  }

  claim is_distinct(@newcomers.animals)
  claim every animal in @newcomers.animals {
    not (old self).is_exposed(Int(animal))
      and is_earliest(@records, @assumption, Int(animal), @today)
  }

  claim are_grouped(@records.legs, ids, @newcomers.animals, @newcomers.ends)
    and @newcomers.ends.size == ids.size

  claim @assumption.incubation == 0
    or have_joined(old @incubating, @incubating, @newcomers.animals, @today)
  claim @has_true_alerts()
  claim every id: Int { @carries(id) or not (old self).carries(id) }
  claim every id in 0..@records.groups.size {
    if @must_contaminate(id) { (old self).must_contaminate(id) or has_alert(@alerts, id) }
  }

  spec start = old self
  is_at_once = @spreads_at_once()
  @newcomers.expose_groups(
    @records.legs,
    ids,
    edit @states,
    edit @reached,
    in_row_order,
    wants_carriers: is_at_once,
  )
  proof newcomers_are_exposed(start, ids, @newcomers.animals, @newcomers.ends)
  @unexposed_count -= @newcomers.animals.size
  @tally.add(@records, @newcomers.animals, @today)

  @alerts.clear()
  if is_at_once {
    carry(@records.legs, @newcomers.carriers, edit @carrying, edit @watched, edit @alerts)
  } else {
    join_queue(edit @incubating, @newcomers.animals, @today)
  }

  proof exposing_keeps_claims(
    start,
    @states,
    @newcomers.animals,
    if is_at_once { @newcomers.carriers[..] } else { [] },
    @incubating,
    @carrying,
  )
}

inline fn join_queue(edit cases: Deque<Case>, animals: [AnimalId], today: Day) {
  claim have_joined(old cases, cases, animals, today)

  for animal in animals { cases.push_back(Case { animal, exposed: today }) }
}

// Marks the groups as reached and their members as exposed. Those that weren't already become the
// newcomers.
inline fn Newcomers.expose_groups(
  edit self,
  legs: Legs,
  ids: [GroupId],
  edit states: [State],
  edit reached: Bits,
  in_row_order: Bool,
  wants_carriers: Bool,
) {
  proved require knows_legs(legs, states), are_reached(legs, states, reached)
  claim has_exposed(old states, states, @animals) and knows_legs(legs, states)
  claim are_reached(legs, states, reached)
  claim every id: Int {
    reached.holds(id) == ((old reached).holds(id) or any each in ids { Int(each) == id })
  }

  claim are_grouped(legs, ids, @animals, @ends) and @ends.size == ids.size
  claim not wants_carriers or stand_for(legs, @carriers, @animals)

  @animals.clear()
  @ends.clear()
  @carriers.clear()
  legs.prefetch_candidates(ids, reached)
  spec start = states
  for done, id in ids {
    // The groups so far have no unexposed members, and each has its own run of newcomers.
    invariant are_reached(legs, states, reached)
    invariant are_grouped(legs, ids, @animals, @ends) and @ends.size == done

    if not reached.has(Int(id)) {
      candidates = legs.candidates(id, reached)
      count = pick_unexposed(id, candidates, states, edit @members, legs, in_row_order)
      if count > 0 {
        expose(
          id,
          @members[..count],
          edit states,
          edit @animals,
          edit @carriers,
          wants_carriers,
          legs,
          proof_only(start),
        )
      }

      reached.add(Int(id))
    }

    @ends.push(@animals.size)
  }
}

// Puts the group's unexposed members at the start of `members`, and returns how many there are.
// It stores every one and counts those that it keeps, since a branch would be a guess.
inline fn pick_unexposed(
  id: GroupId,
  candidates: [Member],
  states: [State],
  edit members: List<Member>,
  _legs: Legs,
  in_row_order: Bool,
) -> Size {
  proved require every member in candidates { _legs.is_leg_of(member, Int(id)) }
  claim result <= members.size
  claim every member in members[..result] { is_picked(_legs, Int(id), member) }
  claim every member in candidates {
    if member.covers(Int(id), Int(id)) and not is_marked(states, Int(member.animal)) {
      members[..result].has(member)
    }
  }

  if members.size < candidates.size { members = copy candidates }
  var count = 0
  edit picked = members[..]
  for done, member in candidates {
    invariant every j in 0..done {
      if candidates[j].covers(Int(id), Int(id))
          and not is_marked(states, Int(candidates[j].animal)) {
        any k in 0..count { picked[k] == candidates[j] }
      }
    }

    picked[count] = member
    count += Int(member.is_in(id) & (states[Int(member.animal)] is not :exposed))
  }

  if in_row_order and count > 1 { picked[..count].sort_by_int(member => Int(member.turn)) }
  count
}

// If carriers are wanted, each newcomer is one, unless its only leg is that of one before it.
inline fn expose(
  _id: GroupId,
  members: [Member],
  edit states: [State],
  edit newcomers: List<AnimalId>,
  edit carriers: List<AnimalId>,
  wants_carriers: Bool,
  _legs: Legs,
  _start: ProofOnly<List<State>>,
) {
  proved require every member in members { is_picked(_legs, Int(_id), member) }
  proved require has_exposed(_start, states, newcomers), knows_legs(_legs, states)
  proved require not wants_carriers or stand_for(_legs, carriers, newcomers)
  claim has_exposed(_start, states, newcomers) and knows_legs(_legs, states)
  claim not wants_carriers or stand_for(_legs, carriers, newcomers)
  claim are_added(_legs, Int(_id), old newcomers, newcomers)
  claim every member in members { is_marked(states, Int(member.animal)) }
  claim every animal: Int {
    if is_marked(old states, animal) { is_marked(states, animal) }
  }

  var only_leg = 0
  spec var model: Member? = none
  for member in members {
    invariant has_exposed(_start, states, newcomers) and knows_legs(_legs, states)

    invariant match model {
      some(other) => only_leg == other.leg_code()
        and is_picked(_legs, Int(_id), other)
        and newcomers.has(other.animal)
      none => only_leg == 0
    }

    state = replace(edit states[Int(member.animal)], :exposed)
    if state is :exposed { continue }
    spec earlier = newcomers
    newcomers.push(member.animal)
    if not wants_carriers { continue }

    has_one_leg = state is :has_one_leg
    is_known = has_one_leg & (member.leg_code() == only_leg)
    proof one_more_to_carry(
      _legs,
      Int(_id),
      carriers,
      earlier,
      member,
      if is_known { model } else { none },
    )

    // It's added and then taken back, since a branch would be a guess.
    carriers.push(member.animal)
    carriers.truncate(carriers.size - Int(is_known))
    only_leg += Int(has_one_leg) * (member.leg_code() - only_leg)
    spec model = if has_one_leg { some(member) } else { model }
  }
}

// Notes that contagious animals are in their groups.
simd fn carry(
  legs: Legs,
  animals: [AnimalId],
  edit carrying: Bits,
  edit watched: Bits,
  edit alerts: List<Alert>,
) {
  proved require alerts.is_empty()
  claim every id: Int {
    carrying.holds(id) == ((old carrying).holds(id) or has_group(legs, animals, id))
  }

  claim every id: Int {
    watched.holds(id) == ((old watched).holds(id) and not has_group(legs, animals, id))
  }

  claim has_alerts(legs, animals, old watched, watched, alerts)

  spec (first_carrying, first_watched) = (carrying, watched)
  for done, newcomer in animals {
    invariant every id: Int {
      is_in_one = any k in 0..done { is_member(legs.all, Int(animals[k]), id) }
      carrying.holds(id) == (first_carrying.holds(id) or is_in_one)
        and watched.holds(id) == (first_watched.holds(id) and not is_in_one)
    }

    invariant has_alerts(legs, animals, first_watched, watched, alerts)

    if done % 256 == 0 { legs.prefetch_animals(animals[done..].first_items(256)) }
    own = legs.of(newcomer)
    spec (was_carrying, was_watched) = (carrying, watched)
    for n, leg in own {
      invariant every id: Int {
        is_in_one = any k in 0..n { own[k].covers(id) }
        carrying.holds(id) == (was_carrying.holds(id) or is_in_one)
          and watched.holds(id) == (was_watched.holds(id) and not is_in_one)
      }

      carry_leg(newcomer, leg, edit carrying, edit watched, edit alerts)
    }
  }
}

inline fn carry_leg(
  newcomer: AnimalId,
  leg: Leg,
  edit carrying: Bits,
  edit watched: Bits,
  edit alerts: List<Alert>,
) {
  claim every id: Int {
    carrying.holds(id) == ((old carrying).holds(id) or leg.covers(id))
  }

  claim every id: Int {
    watched.holds(id) == ((old watched).holds(id) and not leg.covers(id))
  }

  claim every alert in alerts {
    (old alerts).has(alert)
      or alert.newcomer == newcomer
        and leg.covers(Int(alert.id))
        and (old watched).holds(Int(alert.id))
  }

  claim every id: Int {
    if has_alert(old alerts, id) or (old watched).holds(id) and leg.covers(id) {
      has_alert(alerts, id)
    }
  }

  spec (first_watched, first_alerts) = (watched, alerts)
  bits = leg.bits()
  carrying.add_run(leg.first, bits)
  run = watched.run(leg.first)
  var found = run & bits
  prove every n in 0..64 { has_bit(found, n) == (has_bit(run, n) and has_bit(bits, n)) }
  while found != 0 {
    invariant every id: Int {
      has_bit(found, id - leg.first) == (watched.holds(id) and leg.covers(id))
    }

    invariant every id: Int {
      watched.holds(id) == first_watched.holds(id)
        or first_watched.holds(id) and leg.covers(id) and has_alert(alerts, id)
    }

    id = Int(leg.first) + found.trailing_zeros()
    proof lowest_bit_is_cleared(found)
    found &= found - 1
    watched.remove(id)
    alerts.push(Alert { newcomer, id: GroupId(id) })
  }

  prove every id: Int { not has_bit(found, id - leg.first) }
}
