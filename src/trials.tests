// The made-up stays and assumptions on which the searches are compared with the model.
import ./helpers { Stay, World, crowded_stays, mob_stays }
import ./stays { Day, Incubation, Linger }

// The first stay is the sick animal's.
pub data Trial { all: List<Stay>, since: Day, linger: Linger, incubation: Incubation }

pub fn Trial.sick_tag(self) -> Str { @all[0].animal }

fn trial(take all: List<Stay>, since: Int, linger: Linger, incubation: Incubation = 0) -> Trial {
  Trial { all, since: i32(since), linger, incubation }
}

// A test takes one of these to have its trials generated.
pub data Draw { world: World, since: u8, linger: u8, incubation: u8 }

// The same world, without incubation and with it.
pub fn Draw.trials(self) -> List<Trial> {
  [0, @incubation % 20].map(
    days => trial(@world.stays(), Int(@since % 80) - 35, @linger % 40, days)
  )
}

// Generated worlds lean toward small ones, where few chains compete, so these kinds are tried too.
pub type Kind =
  | busy_worlds
  | mobs       // listed animal by animal
  | crowds     // which leave few animals to expose
  | late_mobs  // from near the end of their moves, and some make more than a leg can hold

pub fn Kind.trials(self) -> List<Trial> {
  match self {
    :busy_worlds => List.filled_by(300, seed => busy_world(seed, seed % 4 * (seed % 7)))
      + List.filled_by(120, seed => busy_world(seed, seed % 7))
      + List.filled_by(200, seed => busy_world(seed, seed % 4, 1 + seed % 7))
    :mobs => List.filled_by(120, seed => mobs(seed, seed % 5 * 6, seed % 3 * (seed % 7)))
      + List.filled_by(200, seed => mobs(seed, seed % 4 * 6, seed % 3, 1 + seed % 11))
    :crowds =>
      List.filled_by(40, seed => crowd(seed)) + List.filled_by(20, seed => crowd(seed, 1 + seed))
    :late_mobs => List.filled_by(120, seed => late_mobs(seed, if seed < 10 { 150 } else { 8 }))
  }
}

fn busy_world(seed: Int, linger: Linger, incubation: Incubation = 0) -> Trial {
  trial(World { seed: u64(seed), size: 200 }.stays(), seed % 50 - 35, linger, incubation)
}

fn mobs(seed: Int, since: Int, linger: Linger, incubation: Incubation = 0) -> Trial {
  trial(mob_stays(u64(seed)), since, linger, incubation)
}

fn crowd(seed: Int, incubation: Incubation = 0) -> Trial {
  trial(crowded_stays(u64(seed)), -40, seed % 3, incubation)
}

fn late_mobs(seed: Int, move_count: Size) -> Trial {
  all = mob_stays(u64(seed), move_count)
  trial(all, Int(all[all.size - 1].first) - seed % 5 * 6, seed % 3)
}
