// Decides which herds to examine first.
import ./records { HerdId, Records }
import ./stays { Day }

pub data ExposedHerd { herd: HerdId, first_exposed: Day, contact_count: u32 }

// Counts each herd's contacts.
pub type Tally { herds: List<ExposedHerd> }

pub fn Tally.new(records: Records) -> Tally {
  herds = List.filled_by(records.herd_count(), at => {
    ExposedHerd { herd: HerdId(u32(at)), first_exposed: stays.last_day, contact_count: 0 }
  })

  Tally { herds }
}

pub inline fn Tally.add(edit self, herd: HerdId, day: Day) {
  edit each = @herds[Int(herd)]
  each.first_exposed = min(each.first_exposed, day)
  each.contact_count += 1
}

// Returns the herds that have contacts. The disease has had longest to spread in the herd that was
// exposed first, so that one leads. A tie goes to the herd with more contacts.
pub fn Tally.ranked(self, records: Records) -> List<ExposedHerd> {
  @herds.filter(each => each.contact_count > 0).sorted_by(each => {
    (each.first_exposed, -Int(each.contact_count), records.herd_name(each.herd))
  })
}
