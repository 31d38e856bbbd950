// A painting is just its strokes. All that happens to the peach follows from them.
import json { Json }
import ./grid { Patch }
import ./growth { Growth }
import ./laws { Arrival, Arrivals, Colony, Spore }
import ./skin { Ground, Grounds, Skin }
import ./stroke { Brush, Point, Radius, Stroke }

pub data Painting { strokes: List<Stroke> = [] }
Painting is Json

// Lays the salt and the bruises on `skin`, and grows the spores there.
pub fn Painting.grow(self, edit skin: Skin) -> Growth {
  // Nothing grows under a stroke of salt, whatever was painted before it or after it.
  claim every stroke in @strokes {
    if stroke.brush == :salt {
      every dab in stroke.dabs() {
        every patch: Patch {
          if dab.is_within(stroke.radius, patch) { result.arrivals[patch] is none }
        }
      }
    }
  }

  // The skin is salted and bruised just where those brushes went, and nothing else about it
  // changes.
  claim is_marked_by(@strokes, old skin.ground, skin.ground)
  claim skin.efforts == old skin.efforts

  // All the laws of growth hold on that skin, for these strokes' spores.
  claim laws.all_hold(skin, @spores(old skin.ground), result.arrivals)

  // Each stroke of mold that touches skin seeds a colony under the brush, unless its spore lands on
  // salt or an earlier stroke crowds it out.
  claim every index, stroke in @strokes {
    if stroke.brush is :mold(strain) and stroke.touches_skin(old skin.ground) {
      colony = Colony { stroke: index, strain }
      stroke.spores(old skin.ground).first() is some(patch)
        and stroke.covers(patch)
        and (result.arrivals[patch] == Arrival { colony, minute: 0 }
          or skin.ground[patch] == :salted
          or laws.is_crowded_out(result.arrivals, Spore { patch, colony }))
    }
  }

  // When a stroke of mold is made, it seeds a colony if there's room for one anywhere under its
  // brush.
  claim if @strokes.last() is some(stroke) and stroke.brush is :mold(strain) {
    colony = Colony { stroke: @strokes.size - 1, strain }
    (any patch: Patch {
      stroke.covers(patch) and laws.is_free(skin.ground, result.arrivals, Spore { patch, colony })
    })
      == any root: Patch {
        stroke.covers(root) and result.arrivals[root] == Arrival { colony, minute: 0 }
      }
  }

  claim each_colony_was_painted(@strokes, result.arrivals)

  spores = @spores(skin.ground)
  @mark(edit skin.ground)
  growth.grow(skin, spores)
}

fn Painting.spores(self, ground: Grounds) -> List<Spore> {
  claim every spore: Spore { result.has(spore) == is_dropped_by(@strokes, ground, spore) }
  claim laws.is_in_stroke_order(result)

  // This lets the claims of `grow` name a stroke's spores.
  claim every stroke in @strokes {
    if stroke.brush is :mold(_) { stroke.spores(ground) returns _ }
  }

  var spores = List<Spore>()
  for index, stroke in @strokes {
    invariant every spore: Spore {
      spores.has(spore) == (spore.colony.stroke < index and is_dropped_by(@strokes, ground, spore))
    }

    :mold(strain) = stroke.brush else continue
    colony = Colony { stroke: index, strain }
    spores.append(stroke.spores(ground).map(patch => Spore { patch, colony }))
  }

  spores
}

fn Painting.mark(self, edit ground: Grounds) {
  claim is_marked_by(@strokes, old ground, ground)

  for stroke in @strokes {
    if stroke.brush is not :mold(_) { mark_stroke(edit ground, stroke) }
  }
}

fn mark_stroke(edit ground: Grounds, stroke: Stroke) {
  claim every patch: Patch {
    before = (old ground)[patch]
    ground[patch] == if stroke.covers(patch) { brushed(before, stroke.brush) } else { before }
  }

  for dab in stroke.dabs() { mark_dab(edit ground, stroke.brush, dab, stroke.radius) }
}

fn mark_dab(edit ground: Grounds, brush: Brush, dab: Point, radius: Radius) {
  claim every patch: Patch {
    before = (old ground)[patch]
    ground[patch] == if dab.is_within(radius, patch) { brushed(before, brush) } else { before }
  }

  square = dab.square(radius)
  for done, next in square {
    invariant every patch: Patch {
      before = (old ground)[patch]
      is_done = square[..done].has(patch) and dab.is_within(radius, patch)
      ground[patch] == if is_done { brushed(before, brush) } else { before }
    }

    if dab.is_within(radius, next) { ground[next] = brushed(ground[next], brush) }
  }
}

// The order of the strokes doesn't matter: salt beats a bruise, and neither marks the air.
table brushed(ground: Ground, brush: Brush) -> Ground {
  :air   | _       => :air
  _      | :salt   => :salted
  :sound | :bruise => :bruised
  _      | _       => ground
}

spec fn is_marked_by(strokes: [Stroke], before: Grounds, after: Grounds) -> Bool {
  every patch: Patch {
    if before[patch] == :air {
      after[patch] == :air
    } else if is_brushed(strokes, :salt, patch) {
      after[patch] == :salted
    } else if is_brushed(strokes, :bruise, patch) and before[patch] != :salted {
      after[patch] == :bruised
    } else {
      after[patch] == before[patch]
    }
  }
}

spec fn is_brushed(strokes: [Stroke], brush: Brush, patch: Patch) -> Bool {
  any stroke in strokes { stroke.brush == brush and stroke.covers(patch) }
}

spec fn is_dropped_by(strokes: [Stroke], ground: Grounds, spore: Spore) -> Bool {
  strokes.get(spore.colony.stroke) is some(stroke)
    and stroke.brush == :mold(spore.colony.strain)
    and stroke.spores(ground).has(spore.patch)
}

// All mold is of the strain that its stroke was painted with, and began under that stroke.
spec fn each_colony_was_painted(strokes: [Stroke], arrivals: Arrivals) -> Bool {
  every patch: Patch {
    if arrivals[patch] is some(arrival) {
      colony = arrival.colony
      strokes.get(colony.stroke) is some(stroke)
        and stroke.brush == :mold(colony.strain)
        and any root: Patch {
          stroke.covers(root) and arrivals[root] == Arrival { colony, minute: 0 }
        }
    }
  }
}
