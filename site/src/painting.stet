// A painting is just its strokes. All that happens to the peach follows from them.
import json { Json }
import ./grid { Patch }
import ./growth { Growth }
import ./laws { Colony, Spore }
import ./skin { Ground, Grounds, Skin }
import ./stroke { Brush, Point, Radius, Stroke }

pub data Painting { strokes: List<Stroke> = [] }
Painting is Json

// Lays the salt and the bruises on `skin`, and grows the spores there.
pub fn Painting.grow(self, edit skin: Skin) -> Growth {
  // Nothing grows under a stroke of salt, whatever was painted before it or after it.
  claim every stroke in @strokes {
    if stroke.brush == :salt {
      every dab in stroke.dabs() {
        every patch: Patch {
          if dab.is_within(stroke.radius, patch) { result.arrivals[patch] is none }
        }
      }
    }
  }

  spores = @spores(skin.ground)
  @mark(edit skin.ground)
  growth.grow(skin, spores)
}

fn Painting.spores(self, ground: Grounds) -> List<Spore> {
  var spores = List<Spore>()
  for index, stroke in @strokes {
    :mold(strain) = stroke.brush else continue
    for patch in stroke.spores(ground) {
      spores.push(Spore { patch, colony: Colony { stroke: index, strain } })
    }
  }

  spores
}

fn Painting.mark(self, edit ground: Grounds) {
  claim every stroke in @strokes {
    if stroke.brush == :salt { is_barren_under(ground, stroke.dabs(), stroke.radius) }
  }

  for stroke in @strokes {
    if stroke.brush is not :mold(_) {
      mark_dabs(edit ground, stroke.brush, stroke.dabs(), stroke.radius)
    }
  }
}

fn mark_dabs(edit ground: Grounds, brush: Brush, dabs: [Point], radius: Radius) {
  claim stays_barren(old ground, ground)
  claim if brush == :salt { is_barren_under(ground, dabs, radius) }

  for dab in dabs { mark_dab(edit ground, brush, dab, radius) }
}

fn mark_dab(edit ground: Grounds, brush: Brush, dab: Point, radius: Radius) {
  claim every patch: Patch {
    before = (old ground)[patch]
    ground[patch] == if dab.is_within(radius, patch) { brushed(before, brush) } else { before }
  }

  square = dab.square(radius)
  for done, next in square {
    invariant every patch: Patch {
      before = (old ground)[patch]
      is_done = square[..done].has(patch) and dab.is_within(radius, patch)
      ground[patch] == if is_done { brushed(before, brush) } else { before }
    }

    if dab.is_within(radius, next) { ground[next] = brushed(ground[next], brush) }
  }
}

// The order of the strokes doesn't matter: salt beats a bruise, and neither marks the air.
table brushed(ground: Ground, brush: Brush) -> Ground {
  :air   | _       => :air
  _      | :salt   => :salted
  :sound | :bruise => :bruised
  _      | _       => ground
}

spec fn is_barren_under(ground: Grounds, dabs: [Point], radius: Radius) -> Bool {
  every dab in dabs {
    every patch: Patch {
      if dab.is_within(radius, patch) { not ground[patch].is_fertile() }
    }
  }
}

spec fn stays_barren(before: Grounds, after: Grounds) -> Bool {
  every patch: Patch {
    if after[patch].is_fertile() { before[patch].is_fertile() }
  }
}
