// A painting is just its strokes. All that happens to the peach follows from them.
import json { Json }
import ./grid { Patch }
import ./growth { Growth }
import ./laws { Arrival, Arrivals, Colony, Spore }
import ./seedbed { Seedbed }
import ./skin { Grounds, Skin }
import ./stroke { Brush, Stroke }

pub data Painting { strokes: List<Stroke> = [] }
Painting is Json

// Lays the salt and the bruises on `skin`, and grows the spores there.
pub fn Painting.grow(self, edit skin: Skin) -> Growth {
  // Nothing grows under a stroke of salt, whatever was painted before it or after it.
  claim every stroke in @strokes {
    if stroke.brush == :salt {
      every dab in stroke.dabs() {
        every patch: Patch {
          if dab.is_within(stroke.radius, patch) { result.arrivals[patch] is none }
        }
      }
    }
  }

  // The skin is salted and bruised just where those brushes went, and nothing else about it
  // changes.
  claim is_marked_by(@strokes, old skin.ground, skin.ground)
  claim skin.efforts == old skin.efforts

  // All the laws of growth hold on that skin, for these strokes' spores.
  claim laws.all_hold(skin, @seedbed(old skin.ground).spores, result.arrivals)

  // Each stroke of mold that touches skin seeds a colony under the brush, unless its spore lands on
  // salt or an earlier stroke crowds it out.
  claim every index, stroke in @strokes {
    if stroke.brush is :mold(strain) and stroke.touches_skin(old skin.ground) {
      colony = Colony { stroke: index, strain }
      stroke.spores(old skin.ground).first() is some(patch)
        and stroke.covers(patch)
        and (result.arrivals[patch] == Arrival { colony, minute: 0 }
          or skin.ground[patch] == :salted
          or laws.is_crowded_out(result.arrivals, Spore { patch, colony }))
    }
  }

  // When a stroke of mold is made, it seeds a colony if there's room for one anywhere under its
  // brush.
  claim if @strokes.last() is some(stroke) and stroke.brush is :mold(strain) {
    colony = Colony { stroke: @strokes.size - 1, strain }
    (any patch: Patch {
      stroke.covers(patch) and laws.is_free(skin.ground, result.arrivals, Spore { patch, colony })
    })
      == any root: Patch {
        stroke.covers(root) and result.arrivals[root] == Arrival { colony, minute: 0 }
      }
  }

  claim each_colony_was_painted(@strokes, result.arrivals)

  bed = @seedbed(skin.ground)
  skin.ground = bed.ground
  growth.grow(skin, bed.spores)
}

// Makes the strokes in turn, so that each is judged against the painting as it then stood.
fn Painting.seedbed(self, ground: Grounds) -> Seedbed {
  claim is_marked_by(@strokes, ground, result.ground)
  claim every spore: Spore {
    if is_dropped_by(@strokes, ground, spore) { result.spores.has(spore) }
  }

  // This lets the claims of `grow` name a stroke's spores.
  claim every stroke in @strokes {
    if stroke.brush is :mold(_) { stroke.spores(ground) returns _ }
  }

  var bed = Seedbed(ground)
  for index, stroke in @strokes {
    if stroke.brush is :mold(strain) {
      bed.sow(stroke, Colony { stroke: index, strain }, stroke.spores(ground))
    } else {
      bed.mark(stroke)
    }
  }

  bed
}

spec fn is_marked_by(strokes: [Stroke], before: Grounds, after: Grounds) -> Bool {
  every patch: Patch {
    if before[patch] == :air {
      after[patch] == :air
    } else if is_brushed(strokes, :salt, patch) {
      after[patch] == :salted
    } else if is_brushed(strokes, :bruise, patch) and before[patch] != :salted {
      after[patch] == :bruised
    } else {
      after[patch] == before[patch]
    }
  }
}

spec fn is_brushed(strokes: [Stroke], brush: Brush, patch: Patch) -> Bool {
  any stroke in strokes { stroke.brush == brush and stroke.covers(patch) }
}

spec fn is_dropped_by(strokes: [Stroke], ground: Grounds, spore: Spore) -> Bool {
  strokes.get(spore.colony.stroke) is some(stroke)
    and stroke.brush == :mold(spore.colony.strain)
    and stroke.spores(ground).has(spore.patch)
}

// All mold is of the strain that its stroke was painted with, and began under that stroke.
spec fn each_colony_was_painted(strokes: [Stroke], arrivals: Arrivals) -> Bool {
  every patch: Patch {
    if arrivals[patch] is some(arrival) {
      colony = arrival.colony
      strokes.get(colony.stroke) is some(stroke)
        and stroke.brush == :mold(colony.strain)
        and any root: Patch {
          stroke.covers(root) and arrivals[root] == Arrival { colony, minute: 0 }
        }
    }
  }
}
