import ./helpers { Stay, records_of, stay }
import ./model
import ./records { AnimalId }
import ./stays { Day, Linger }
import ./trials { Draw, Kind, Trial }

// The first stay is the sick animal's.
fn direct_tags(
  all: [Stay],
  since: Day = 0,
  linger: Linger = 0,
  until: Day = stays.last_day,
) -> List<Text> {
  records = records_of(all)
  assumption = Assumption { sick: AnimalId(0), since, linger, until, direct_only: true }
  var tags = List<Text>()
  for number, may_list in find_listable(records, assumption) {
    if may_list { tags.push(records.tag(AnimalId(number))) }
  }

  tags
}

test "one shared or lingering day is enough, if the sick animal's stay hadn't ended" {
  all = [
    stay("sick", "creek", 10, 20),
    stay("before", "creek", 0, 9),
    stay("first", "creek", 0, 10),
    stay("last", "creek", 20, 30),
    stay("after", "creek", 22, 30),
    stay("mate", "home", 0, 30),
  ]

  expect direct_tags(all, linger: 1) == ["first", "last"]
  expect direct_tags(all, linger: each(2, Int.max_value())) == ["first", "last", "after"]
  expect direct_tags(all, since: 20, linger: 2) == ["last", "after"]
  expect direct_tags(all, since: 21, linger: 2).is_empty()
}

test "a short stay inside a long one hides nobody, and a gap between stays exposes nobody" {
  all = [
    stay("sick", "creek", 40, 41),
    stay("sick", "creek", 0, 30),
    stay("sick", "creek", 5, 6),
    stay("during", "creek", 20, 20),
    stay("between", "creek", 31, 39),
  ]

  expect direct_tags(all) == ["during"]
}

// Incubation doesn't change who shared ground with the sick animal.
fn check_against_model(trial: Trial) {
  Trial { all, since, linger, .. } = trial
  for until in [since - 1, since, since + 7, since + 30, stays.last_day] {
    expect Set.of(direct_tags(all, since, linger, until))
      == model.direct_contacts(all, trial.sick_tag(), since, linger, until)
  }
}

test "it agrees with the model" (draw: Draw) {
  for trial in draw.trials() { check_against_model(trial) }
}

test "it agrees with the model in busy worlds, mobs and crowds" {
  for trial in each(Kind.all).trials() { check_against_model(trial) }
}
