// Whether a painting's last stroke came to nothing, and why.
import ./calendar { last_day }
import ./grid { Patch }
import ./laws
import ./painting { Painting, grown_from_whole_painting, has_loose_salt }
import ./schedule { the_past_is_settled }
import ./skin { Skin }
import ./stroke { Stroke }

// The last two are what a cloth that wiped nothing found under it.
pub type Setback = nothing_took | no_bare_skin | no_salt | older_salt

pub fn of_last_stroke(painting: Painting, fresh: Skin) -> Setback? {
  spec brush = painting.strokes.last()?.brush
  claim match result {
    some(:nothing_took) => brush is some(:mold(_))
    some(:no_bare_skin) => brush == :salt
    some(:no_salt | :older_salt) => brush == :cloth
    none => true
  }

  // Nothing took just if it's mold from which nothing ever grows.
  claim if grown_from_whole_painting(painting, fresh) returns (_, growth) {
    (result == :nothing_took)
      == (brush is some(:mold(_)) and not has_colony(growth.arrivals, painting.strokes.size - 1))
  }

  // It found no bare skin just if it's salt, and all the skin under it is held at its dawn.
  claim if grown_from_whole_painting(painting, fresh) returns (_, growth) {
    (result == :no_bare_skin)
      == (painting.strokes.last() is some(last) and last.brush == :salt and every patch: Patch {
        if last.covers(patch) and fresh.ground[patch] != :air {
          laws.is_held(last.day, growth.arrivals[patch])
        }
      })
  }

  // The cloth has a setback just if it wipes no salt. That's `:no_salt` just if it finds none.
  claim if painting.strokes.last() is some(last)
      and last.brush == :cloth
      and grown_from_whole_painting(painting.without_last(), fresh) returns (skin, _) {
    finds_salt = any patch: Patch {
      last.covers(patch) and skin.ground_on(last.day, patch) == :salted
    }

    wipes_salt = any patch: Patch {
      last.covers(patch) and has_loose_salt(fresh.ground, skin, last.day, patch)
    }

    (result is none) == wipes_salt and (result == :no_salt) == not finds_salt
  }

  stroke = try painting.strokes.last()
  match stroke.brush {
    :mold(_) => of_mold(stroke, painting, fresh)
    :salt => of_salt(stroke, painting, fresh)
    :cloth => of_cloth(stroke, painting, fresh)
    :bruise => none
  }
}

// These three run the race only as far as they need, since later days can't change the answer.
fn of_mold(mold: Stroke, painting: Painting, fresh: Skin) -> Setback? {
  whole = painting.schedule(last_day)
  taken = whole.race(fresh, mold.day + 1).arrivals
  proof the_past_is_settled(whole, mold.day + 1, whole, last_day, fresh, mold.day + 1)
  took = taken.any(found => found?.colony.stroke == painting.strokes.size - 1)
  if took { none } else { :nothing_took }
}

fn of_salt(salt: Stroke, painting: Painting, fresh: Skin) -> Setback? {
  whole = painting.schedule(last_day)
  held = whole.race(fresh, salt.day).arrivals
  proof the_past_is_settled(whole, salt.day, whole, last_day, fresh, salt.day)
  bare = salt.first_touch(patch => fresh.ground[patch] != :air and held[patch] is none)
  if bare is none { :no_bare_skin } else { none }
}

fn of_cloth(cloth: Stroke, painting: Painting, fresh: Skin) -> Setback? {
  earlier = painting.without_last().schedule(last_day)
  found = earlier.race(fresh, cloth.day + 1).skin
  proof the_past_is_settled(earlier, cloth.day + 1, earlier, last_day, fresh, cloth.day + 1)
  if cloth.first_touch(patch => found.past[cloth.day][patch] == :salted) is none { return :no_salt }
  eve = if cloth.day == 0 { fresh.ground } else { found.past[cloth.day - 1] }
  wiped =
    cloth.first_touch(patch => found.past[cloth.day][patch] == :salted and eve[patch] != :salted)
  if wiped is none { :older_salt } else { none }
}

spec fn has_colony(arrivals: laws.Arrivals, stroke: Int) -> Bool {
  any patch: Patch {
    arrivals[patch] is some(arrival) and arrival.colony.stroke == stroke
  }
}
