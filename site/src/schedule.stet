// A painting's strokes in the order in which they land, and the two weeks that follow from them.
import ./calendar { Day, last_day }
import ./dawn { Dawn, Numbered, has_same_outline, is_brushed, dawn_leaves_salt }
import ./grid { Patch }
import ./growth { Growth, Race }
import ./laws
import ./skin { Ground, Grounds, Skin }
import ./stroke { Stroke }

pub type Schedule { pub readonly dawns: List<Dawn> where it.size == last_day }
  claim every day: Day { @dawns[day].day == day }

// The strokes that have landed by `today`. Each keeps its number in the whole painting.
pub fn Schedule.new(strokes: [Stroke], today: Int) -> Schedule {
  claim every day: Day {
    result.dawns[day].strokes == if day <= today { landing_on(day, strokes) } else { [] }
  }

  claim every number, stroke in strokes {
    if stroke.day <= today {
      result.dawns[stroke.day].strokes.has(Numbered { number, stroke })
    }
  }

  var dawns = List<Dawn>()
  for day in 0..last_day {
    dawns.push(if day <= today { dawn_on(day, strokes) } else { Dawn { day } })
  }

  Schedule { dawns }
}

fn dawn_on(day: Day, strokes: [Stroke]) -> Dawn {
  claim result.day == day and result.strokes == landing_on(day, strokes)

  var landing = List<Numbered>()
  for number, stroke in strokes {
    if stroke.day == day { landing.push(Numbered { number, stroke }) }
  }

  Dawn { day, strokes: landing }
}

// The strokes of one day, in the order painted.
pub spec fn landing_on(day: Day, strokes: [Stroke]) -> [Numbered] {
  require strokes.size <= Size.largest()
  claim every made: Numbered {
    result.has(made) == (strokes.get(made.number) == made.stroke and made.stroke.day == day)
  }

  claim every later in 0..result.size {
    every earlier in 0..later { result[earlier].number < result[later].number }
  }

  stroke = strokes.last() else return []
  number = Size(strokes.size - 1)
  before = landing_on(day, strokes[..number])
  if stroke.day == day { before + [Numbered { number, stroke }] } else { before }
}

// The last day that has strokes, or else day 0.
pub fn Schedule.latest_day(self) -> Day {
  @dawns.last_where(dawn => not dawn.strokes.is_empty())?.day else 0
}

// Lays the salt and the bruises on `skin`, and grows the spores there.
pub fn Schedule.grow(self, edit skin: Skin) -> Growth {
  (marked, grown) = @race(skin, last_day).finish()
  skin = marked
  grown
}

// A claim can't call `grow` itself, since that edits the skin.
pub fn grown_from_schedule(schedule: Schedule, take skin: Skin) -> (Skin, Growth) {
  growth = schedule.grow(edit skin)
  (skin, growth)
}

// The race as it stands after this many days.
pub fn Schedule.race(self, skin: Skin, days: Size) -> Race {
  require days <= last_day
  claim result.skin.past.size == days and result.skin.efforts == skin.efforts
  claim @has_marked(skin.ground, days, result)
  claim @has_sown(skin.ground, days, result)

  var race = Race(skin)
  for day in 0..days {
    invariant race.skin.past.size == day and race.skin.efforts == skin.efforts
    invariant has_same_outline(skin.ground, race.skin.ground)
    invariant @has_marked(skin.ground, day, race)
    invariant @has_sown(skin.ground, day, race)

    @dawns[day].run(edit race, skin.ground)
  }

  race
}

// Whether each day's ground shows just the salt and bruises of the first `days` that had landed by
// then, and nothing has grown under the salt that a dawn left since that dawn.
pub spec fn Schedule.has_marked(self, fresh: Grounds, days: Int, race: Race) -> Bool {
  (every today in 0..=last_day {
    every patch: Patch {
      is_salted =
        @first_dawns_leave_salt(min(today + 1, days), patch) and race.arrivals[patch] is none
      is_bruised = @first_dawns_bruise(min(today + 1, days), patch)
      race.skin.ground_on(today, patch) == marked(fresh[patch], is_salted, is_bruised)
    }
  })
    and every day: Day {
      every patch: Patch {
        if day < days and dawn_leaves_salt(@dawns[day].strokes, patch) {
          race.arrivals[patch] is none or laws.is_held(day, race.arrivals[patch])
        }
      }
    }
}

pub spec fn marked(fresh: Ground, is_salted: Bool, is_bruised: Bool) -> Ground {
  if fresh is :air | :salted {
    fresh
  } else if is_salted {
    :salted
  } else if is_bruised {
    :bruised
  } else {
    fresh
  }
}

// These two ask about the first `days` dawns.
pub spec fn Schedule.first_dawns_leave_salt(self, days: Int, patch: Patch) -> Bool {
  any day: Day { day < days and dawn_leaves_salt(@dawns[day].strokes, patch) }
}

pub spec fn Schedule.first_dawns_bruise(self, days: Int, patch: Patch) -> Bool {
  any day: Day {
    day < days and is_brushed(@dawns[day].strokes, :bruise, patch)
  }
}

pub spec fn Schedule.has_sown(self, fresh: Grounds, days: Int, race: Race) -> Bool {
  every day: Day {
    if day < days {
      @dawns[day].was_sown_in(race, fresh) and @dawns[day].has_seeded_if_it_could(race)
    }
  }
}

// Once the last stroke has landed, the ground stays as it is.
pub proof fn ground_rests(schedule: Schedule, fresh: Grounds, race: Race, today: Int) {
  require 0 <= today <= last_day
  require every day: Day {
    if day > today { schedule.dawns[day].strokes.is_empty() }
  }

  require schedule.has_marked(fresh, last_day, race)
  claim every patch: Patch {
    race.skin.ground_on(today, patch) == race.skin.ground_on(last_day, patch)
  }
}

// Whether two races went the same way for this many days.
pub spec fn share_past(days: Int, one: Race, other: Race) -> Bool {
  every patch: Patch {
    (every day in 0..days {
      one.skin.ground_on(day, patch) == other.skin.ground_on(day, patch)
    })
      and (one.arrivals[patch] == other.arrivals[patch]
        or not (is_taken_within(days, one, patch) or is_taken_within(days, other, patch)))
  }
}

spec fn is_taken_within(days: Int, race: Race, patch: Patch) -> Bool {
  race.arrivals[patch] is some(arrival) and arrival.minute < days * calendar.minutes_a_day
}

// The first days go the same way, whatever lands after them, and however long the race is run.
pub proof fn the_past_is_settled(
  one: Schedule,
  one_days: Size,
  other: Schedule,
  other_days: Size,
  skin: Skin,
  days: Size,
) {
  require days <= one_days <= last_day and days <= other_days <= last_day
  require every day in 0..days { one.dawns[day] == other.dawns[day] }
  claim if one.race(skin, one_days) returns first and other.race(skin, other_days) returns second {
    share_past(days, first, second)
  } by {
    races_agree(one, one_days, other, other_days, skin, days)
    run_keeps_its_past(one, one_days, skin, days, one_days)
    run_keeps_its_past(other, other_days, skin, days, other_days)
  }
}

// Two schedules that begin with the same dawns pass through the same races.
proof fn races_agree(
  one: Schedule,
  one_days: Size,
  other: Schedule,
  other_days: Size,
  skin: Skin,
  days: Size,
) {
  require days <= one_days <= last_day and days <= other_days <= last_day
  require every day in 0..days { one.dawns[day] == other.dawns[day] }
  require Schedule.race.given(one, skin, one_days).reaches(days)
  require Schedule.race.given(other, skin, other_days).reaches(days)
  claim identical(
    Schedule.race.given(one, skin, one_days).after(days).race,
    Schedule.race.given(other, skin, other_days).after(days).race,
  )

  if days > 0 {
    races_agree(one, one_days, other, other_days, skin, days - 1)
  }
}

proof fn run_keeps_its_past(
  schedule: Schedule,
  days: Size,
  skin: Skin,
  earlier: Size,
  later: Size,
) {
  require earlier <= later <= days <= last_day
  require Schedule.race.given(schedule, skin, days).reaches(later)
  claim share_past(
    earlier,
    Schedule.race.given(schedule, skin, days).after(earlier).race,
    Schedule.race.given(schedule, skin, days).after(later).race,
  )

  if later > earlier { run_keeps_its_past(schedule, days, skin, earlier, later - 1) }
}
