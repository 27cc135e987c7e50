// Turns the values that the vet gave into the assumptions to trace.
import ./contagion { Assumption }
import ./records { AnimalId }
import ./stays { Day, Incubation, Linger }

// What the vet wants to try.
pub data Choices {
  sick: AnimalId,
  start_days: List<Day>,
  lingers: List<Linger>,
  incubations: List<Incubation>,
  until: Day,
  direct_only: Bool,
}

// Returns each starting day in turn, with each lingering period, and that with each incubation.
pub fn combinations(choices: Choices) -> List<Assumption> {
  claim result.size == choices.start_days.size * choices.lingers.size * choices.incubations.size
  claim every each in result {
    each.sick == choices.sick
      and choices.start_days.has(each.since)
      and choices.lingers.has(each.linger)
      and choices.incubations.has(each.incubation)
      and each.until == choices.until
      and each.direct_only == choices.direct_only
  }

  // No assumption that the vet asked for is left out.
  claim every since in choices.start_days {
    every linger in choices.lingers {
      every incubation in choices.incubations {
        result.has(Assumption {
          sick: choices.sick,
          since,
          linger,
          incubation,
          until: choices.until,
          direct_only: choices.direct_only,
        })
      }
    }
  }

  choices.start_days.flat_map(since => combinations_from(choices, since))
}

fn combinations_from(choices: Choices, since: Day) -> List<Assumption> {
  claim result.size == choices.lingers.size * choices.incubations.size
  claim every each in result { each.since == since and choices.allows(each) }
  claim every linger in choices.lingers {
    every incubation in choices.incubations {
      result.has(choices.with_values(since, linger, incubation))
    }
  }

  choices.lingers.flat_map(linger => {
    choices.incubations.map(incubation => choices.with_values(since, linger, incubation))
  })
}

fn Choices.with_values(self, since: Day, linger: Linger, incubation: Incubation) -> Assumption {
  Assumption { sick: @sick, since, linger, incubation, until: @until, direct_only: @direct_only }
}

spec fn Choices.allows(self, each: Assumption) -> Bool {
  each.sick == @sick
    and each.until == @until
    and each.direct_only == @direct_only
    and @lingers.has(each.linger)
    and @incubations.has(each.incubation)
}
