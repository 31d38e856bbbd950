// The ground while one dawn's strokes mark it. Until that dawn is over its salt is loose, and the
// cloth can still uncover what it lies on.
import ./calendar { Day }
import ./grid { Patch }
import ./laws { Arrivals, is_held }
import ./skin { Ground, Grounds }
import ./stroke { Brush, Point, Stroke }

// One patch of it. `beneath` leaves out this dawn's salt. Older salt is still there, since a patch
// that has been salted on any day must never grow anything.
pub data Layers { top: Ground, beneath: Ground }

// A bruise goes under salt, whichever came first, and nothing marks the air.
fn Layers.brushed(self, brush: Brush, is_grown_over: Bool) -> Layers {
  match (brush, @top, @beneath) {
    (_, :air, _) => self
    (:salt, _, _) if not is_grown_over => Layers { ..self, top: :salted }
    (:cloth, :salted, _) => Layers { ..self, top: @beneath }
    (:bruise, :salted, :sound) => Layers { ..self, beneath: :bruised }
    (:bruise, :sound, _) => Layers { top: :bruised, beneath: :bruised }
    else => self
  }
}

// Each layer is a list of its own, since the laws and the race take the top one whole.
pub type Surface { pub readonly top: Grounds, pub readonly beneath: Grounds }
  claim every patch: Patch {
    @top[patch] == @beneath[patch] or (@top[patch] == :salted and @beneath[patch].is_fertile())
  }

pub fn Surface.new(ground: Grounds) -> Surface {
  claim result.top == result.beneath == ground

  Surface { top: ground, beneath: ground }
}

fn Surface.at(self, patch: Patch) -> Layers {
  Layers { top: @top[patch], beneath: @beneath[patch] }
}

// Whether this is `before`, with just the patches that were under the brush brushed.
pub spec fn Surface.is_brushed_from(
  self,
  before: Surface,
  brush: Brush,
  day: Day,
  taken: Arrivals,
  is_under: pure fn(Patch) -> Bool uses nothing,
) -> Bool {
  every patch: Patch {
    found = before.at(patch)
    @at(patch)
      == if is_under(patch) { found.brushed(brush, is_held(day, taken[patch])) } else { found }
  }
}

// Whether these are just the patches that have been salted or wiped since `before`.
spec fn Surface.differs_on(self, before: Surface, patches: [Patch]) -> Bool {
  every patch: Patch {
    patches.has(patch) == (before.top[patch].is_fertile() != @top[patch].is_fertile())
  }
}

// Lays a stroke of salt or bruise, or wipes with the cloth. Returns the patches that it newly
// salted or wiped.
pub fn Surface.mark(edit self, stroke: Stroke, day: Day, taken: Arrivals) -> List<Patch> {
  claim @is_brushed_from(old self, stroke.brush, day, taken, patch => stroke.covers(patch))
  claim @differs_on(old self, result)

  var changed = List<Patch>()
  dabs = stroke.dabs()
  for done, dab in dabs {
    invariant @is_brushed_from(old self, stroke.brush, day, taken, patch => {
      dabs[..done].any(earlier => earlier.is_within(stroke.radius, patch))
    })

    invariant @differs_on(old self, changed)

    changed.append(@mark_dab(stroke, dab, day, taken))
  }

  changed
}

fn Surface.mark_dab(
  edit self,
  stroke: Stroke,
  dab: Point,
  day: Day,
  taken: Arrivals,
) -> List<Patch> {
  claim @is_brushed_from(old self, stroke.brush, day, taken, patch => {
    dab.is_within(stroke.radius, patch)
  })

  claim @differs_on(old self, result)

  var changed = List<Patch>()
  square = dab.square(stroke.radius)
  for done, next in square {
    invariant @is_brushed_from(old self, stroke.brush, day, taken, patch => {
      square[..done].has(patch) and dab.is_within(stroke.radius, patch)
    })

    if not dab.is_within(stroke.radius, next) { continue }
    layers = @at(next).brushed(stroke.brush, is_held(day, taken[next]))
    if layers.top.is_fertile() != @top[next].is_fertile() { changed.push(next) }
    @top[next] = layers.top
    @beneath[next] = layers.beneath
  }

  changed
}
