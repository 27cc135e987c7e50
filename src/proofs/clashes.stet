// What a clash is among one animal's stays.
part of clashes

spec fn has_stay(records: Records, animal: AnimalId, stay: HerdStay) -> Bool {
  any id, group in records.groups {
    is_kept(records.legs.all, Int(animal), stay.herd, id) and group.stay == stay.days
  }
}

spec fn Clash.is_among(self, own: [HerdStay]) -> Bool {
  @herd != @other_herd and has_night(own, @herd, @day) and has_night(own, @other_herd, @day)
}

spec fn has_night(own: [HerdStay], herd: HerdId, day: Day) -> Bool {
  any stay in own { stay.herd == herd and stay.days.includes_night_after(day) }
}

spec fn are_at_odds(a: HerdStay, b: HerdStay) -> Bool {
  day = max(a.days.first, b.days.first)
  a.herd != b.herd and a.days.includes_night_after(day) and b.days.includes_night_after(day)
}

spec fn is_on_leg(groups: [Group], leg: Leg, stay: HerdStay) -> Bool {
  stay.herd == leg.herd and any id, group in groups { leg.covers(id) and group.stay == stay.days }
}

proof fn stays_have_the_nights(records: Records, animal: AnimalId, own: [HerdStay]) {
  require every stay: HerdStay { own.has(stay) == has_stay(records, animal, stay) }
  claim every herd: HerdId {
    every day: Day {
      has_night(own, herd, day) == spends_night(records, animal, herd, day)
    }
  }

  prove every herd: HerdId {
    every id, group in records.groups {
      if is_kept(records.legs.all, Int(animal), herd, id) {
        own.has(HerdStay { herd, days: group.stay })
      }
    }
  }
}
