import random
import ./grid { side }
import ./calendar { last_minute }
import ./peach
import ./rule_helpers { at, broad, drag, fine, on_flat_skin, on_peach, tap }
import ./skin { Effort }
import ./strains { Strain }
import ./stroke { Brush }

test "each stroke of mold is a colony of its own" {
  painting = Painting {
    strokes: [
      tap(:mold(:ink), 1, 0, radius: 5),
      tap(:salt, 50, 50, radius: 5),
      tap(:mold(:ink), 9, 0, radius: 5),
    ],
  }

  expect painting.schedule(0)
      .race(Skin.flat(), 1).sown
      .map(spore => (spore.patch, spore.colony.stroke))
    == [(1, 0), (9, 2)]
}

test "a dab marks a disc, and a later bruise doesn't wipe salt off" {
  skin = on_flat_skin([tap(:salt, 50, 50, radius: 2), tap(:bruise, 50, 50, radius: 5)]).skin
  expect skin.ground.count(ground => ground == :salted) == 13
  expect skin.ground.count(ground => ground == :bruised) == 81 - 13
}

test "salt kills a spore, whichever came first" {
  salt = tap(:salt, 50, 50, radius: 5)
  mold = tap(:mold(:veil), 52, 50, radius: 5)
  expect on_flat_skin([mold, salt]).growth.arrivals.all(arrival => arrival is none)

  // If the salt came first, a spare takes just outside it.
  growth = on_flat_skin([salt, mold]).growth
  expect growth.arrivals[at(52, 50)] is none
  expect growth.arrivals.count(arrival => arrival?.minute == 0) == 1
  expect growth.arrivals[at(55, 49)]?.minute == 0
}

test "the thinnest, most hurried loop of salt keeps mold out" {
  fence = drag(:salt, [(100, 70), (130, 100), (100, 130), (70, 100), (100, 70)], radius: 2)
  growth = on_flat_skin([fence, tap(:mold(:veil), 60, 100, radius: 5)]).growth
  expect growth.owner(at(140, 100), last_minute) is not none
  expect growth.owner(at(100, 100), last_minute) is none
}

type Offset = Int where 5 <= it <= 25

test "any thin loop of salt keeps mold in" (offsets: [(Offset, Offset); 4]) {
  set_time_limit(120s)

  // The loop has a corner in each quarter around the spore.
  corners = List.filled_by(4, i => {
    (100 + [1, -1, -1, 1][i] * offsets[i].0, 100 + [1, 1, -1, -1][i] * offsets[i].1)
  })

  fence = drag(:salt, corners + [corners[0]], radius: 2)
  growth = on_flat_skin([tap(:mold(:veil), 100, 100, radius: 5), fence]).growth
  expect growth.owner(at(101, 100), last_minute) is not none
  expect growth.owner(at(130, 100), last_minute) is none
}

test "a stroke at the peach's edge is kept if it touches skin, and then it grows" {
  ground = peach.fresh_skin().ground
  var kept = 0, missed = 0
  for y in 150..380 by 10 {
    for x in 10..100 by 3 {
      for made in [drag(:mold(:ink), [(5, y), (x, y)], radius: broad), tap(:mold(:ink), x, y)] {
        is_kept = peach.is_touched_by(made)
        expect made.spores(ground).any(patch => ground[patch].is_fertile()) == is_kept
        if is_kept { kept += 1 } else { missed += 1 }
      }
    }
  }

  expect kept > 100 and missed > 100
}

const verdigris = Brush.mold(:verdigris)

fn salt_line() -> Stroke { drag(:salt, [(240, 150), (240, 350)], radius: fine) }

// Where spores took on the peach, across and down, from the top.
fn roots(strokes: List<Stroke>) -> List<(Int, Int)> {
  var places = List<(Int, Int)>()
  for patch, arrival in on_peach(strokes).growth.arrivals {
    if arrival?.minute == 0 { places.push((patch % side, patch / side)) }
  }

  places
}

test "a stroke whose spores all fall on salt takes on the free patch nearest its first" {
  expect roots([salt_line(), tap(verdigris, 240, 250, radius: broad)]) == [(236, 250)]
  expect roots([salt_line(), drag(verdigris, [(241, 245), (241, 253)], radius: broad)])
    == [(244, 245)]
}

test "a tap on an earlier spore, or beside a rival's, takes on the nearest free patch" {
  first = tap(verdigris, 240, 250)
  expect roots([first, tap(:mold(:sulfur), 240, 250)]) == [(240, 249), (240, 250)]

  rivals = [first, tap(:mold(:bishop), 241, 250)]
  expect roots(rivals) == [(240, 250), (243, 250)]
  growth = on_peach(rivals).growth
  expect [230, 240, 241, 242, 243, 253].map(x => growth.owner(at(x, 250), last_minute)?.stroke)
    == [0, 0, none, none, 1, 1]
}

test "a stroke with a spore on a free patch drops no more" {
  expect roots([salt_line(), drag(verdigris, [(240, 200), (240, 300)], radius: broad)])
    == [(231, 243), (225, 272)]
}

test "salt that comes afterward kills a spore, and brings no other" {
  mold = tap(verdigris, 240, 250, radius: broad)
  expect roots([mold, salt_line()]) == []
  expect roots([salt_line(), mold, tap(:salt, 236, 250, radius: fine)]) == []
}

test "salting the spore that crowded another out lets that one take, and leaves its spare alone" {
  rivals = [tap(verdigris, 240, 250), tap(:mold(:bishop), 241, 250)]
  expect roots(rivals + [tap(:salt, 237, 250, radius: fine)]) == [(241, 250), (243, 250)]
}

test "a patch whose spore has been salted no longer crowds out a new stroke" {
  dead = [tap(verdigris, 240, 250), tap(:salt, 237, 250, radius: fine)]
  expect roots(dead + [tap(:mold(:bishop), 241, 250)]) == [(241, 250)]
}

test "a stroke with no free patch under its brush grows nothing" {
  expect roots([tap(:salt, 240, 250, radius: broad), tap(verdigris, 240, 250)]) == []
}

// The model's skin is a square this wide in the grid's corner, so that strokes keep clashing.
const plot = 14

// A slow model of the two weeks. It lands a dawn's spores afresh for each question, searches for
// each next step, and has its own sums for the brush, the seam and the pace.
data Model {
  held: Map<Patch, (Colony, Int)> = Map(),
  salted: Set<Patch> = Set(),
  bruised: Set<Patch> = Set(),
  // The salt of earlier days.
  set: Set<Patch> = Set(),
  // The spores of the dawn that's landing, and the steps that are under way, with when they end.
  dropped: List<Spore> = [],
  steps: List<(Spore, Int)> = [],
}

fn squared_distance(patch: Patch, x: Int, y: Int) -> Int {
  (patch % side - x).pow(2) + (patch / side - y).pow(2)
}

fn under_brush(made: Stroke) -> List<Patch> {
  dabs = made.dabs()
  List
    .filled_by(plot * plot, i => Patch(i / plot * side + i % plot))
    .filter(patch => dabs.any(dab => squared_distance(patch, dab.x, dab.y) <= made.radius.pow(2)))
}

fn Model.is_free(self, taken: [Spore], patch: Patch, strain: Strain) -> Bool {
  patch % side < plot and patch / side < plot and not @salted.has(patch) and taken.all(other => {
    apart =
      max((other.patch % side - patch % side).abs(), (other.patch / side - patch / side).abs())
    apart > if other.colony.strain.family == strain.family { 0 } else { 2 }
  })
}

fn Model.holders(self) -> List<Spore> {
  @held.map((patch, holder) => Spore { patch, colony: holder.0 })
}

fn Model.taken(self) -> List<Spore> {
  var taken = @holders()
  for spore in @dropped {
    if @is_free(taken, spore.patch, spore.colony.strain) { taken.push(spore) }
  }

  taken
}

fn Model.paint(edit self, index: Size, made: Stroke, ground: Grounds) {
  for patch in under_brush(made) {
    if made.brush == :salt and not @held.has(patch) { @salted.add(patch) }
    if made.brush == :bruise { @bruised.add(patch) }
    if made.brush == :cloth and not @set.has(patch) { _ = @salted.swap_remove(patch) }
  }

  :mold(strain) = made.brush else return
  before = @taken()
  free = under_brush(made).filter(patch => @is_free(before, patch, strain))
  var patches = made.spores(ground)
  if not free.is_empty() and not patches.any(patch => free.has(patch)) {
    (x, y) = (patches[0] % side, patches[0] / side)
    nearest =
      free.sorted_by(patch => (squared_distance(patch, x, y), patch / side, patch % side))[0]
    patches.push(nearest)
  }

  for patch in patches {
    @dropped.push(Spore { patch, colony: Colony { stroke: index, strain, day: made.day } })
  }
}

fn Model.take_patch(edit self, spore: Spore, now: Int, land: Skin) {
  @held[spore.patch] = (spore.colony, now)
  compass = [(1, 0), (1, 1), (0, 1), (-1, 1), (-1, 0), (-1, -1), (0, -1), (1, -1)]
  for way, (across, down) in compass {
    patch = grid.patch_at(spore.patch % side + across, spore.patch / side + down) else continue
    minutes = spore.colony.strain.pace * land.efforts[8 * patch + way] / 100
    due = now + if @bruised.has(patch) { minutes / 2 } else { minutes }
    if not @held.has(patch) { @steps.push((Spore { ..spore, patch }, due)) }
  }
}

fn Model.run_day(edit self, day: Int, strokes: [Stroke], land: Skin) {
  for index, made in strokes {
    if made.day == day { @paint(index, made, land.ground) }
  }

  sown = @taken()[@held.size..].map(spore => spore)
  for spore in sown { @take_patch(spore, day * 1440, land) }
  @dropped.clear()
  @set = @salted

  // Of the steps that end in one minute, the one that began last goes first.
  while @steps.map(step => step.1).min() is some(now) and now < min((day + 1) * 1440, 20_161) {
    (spore, _) = @steps.remove(@steps.find_last_where(step => step.1 == now) else panic("it's due"))
    if not @held.has(spore.patch) and @is_free(@holders(), spore.patch, spore.colony.strain) {
      @take_patch(spore, now, land)
    }
  }
}

// Taps and short drags of every brush, some of which run off the plot.
fn scribbles(seed: Int, cloths: Size = 0) -> List<Stroke> {
  var rng = random.new(seed), strokes = List<Stroke>()
  brushes = Strain.all.map(strain => Brush.mold(strain))
    + [Brush.salt, :salt, :bruise]
    + List.filled(cloths, Brush.cloth)
  for _ in 0..=rng.below(40) {
    brush = brushes[rng.below(brushes.size)]
    (x, y) = (rng.below(plot + 4) - 2, rng.below(plot + 4) - 2)
    to = if rng.below(2) == 0 { (x, y) } else { (x + rng.below(13) - 6, y + rng.below(13) - 6) }
    radius = if brush == :salt { 2 } else { 2 + rng.below(4) }
    strokes.push(drag(brush, [(x, y), to], radius: radius))
  }

  strokes
}

// The plot's skin is so tough that mold takes days to cross it.
fn tough_plot(seed: Int) -> Skin {
  var skin = Skin.flat(), rng = random.new(seed)
  skin.ground.fill(:air)
  for y in 0..plot {
    skin.ground[y * side..y * side + plot].fill(:sound)
    for way in 0..8 * plot {
      skin.efforts[8 * y * side + way] = Effort(400 * (1 + rng.below(5)))
    }
  }

  skin
}

fn expect_what_the_model_says(painting: Painting, seed: Int) {
  land = tough_plot(seed)
  var skin = copy land, model = Model {}
  growth = painting.grow(edit skin)
  for day in 0..=14 {
    model.run_day(day, painting.strokes, land)
    for patch in under_brush(tap(:salt, 0, 0, radius: 40)) {
      ground = skin.ground_on(day, patch)
      expect (ground == :salted) == model.salted.has(patch)
      expect (ground == :bruised) == (model.bruised.has(patch) and not model.salted.has(patch))
    }
  }

  for patch in 0..(plot + 1) * side {
    expect growth.arrivals[patch].map(found => (found.colony, found.minute))
      == model.held.get(patch)
  }
}

test "spores take just where a slow model says, however the strokes clash" (seed: Int) {
  set_time_limit(120s)
  expect_what_the_model_says(Painting { strokes: scribbles(seed) }, seed)
}

test "strokes on any days grow just as the slow model says" (seed: Int) {
  set_time_limit(120s)

  // Some paintings crowd their strokes into a few dawns, and some use them all.
  var rng = random.new(seed)
  days = List.filled_by(1 + rng.below(14), _ => Day(rng.below(14)))
  strokes = scribbles(seed).map(made => Stroke { ..made, day: days[rng.below(days.size)] })
  expect_what_the_model_says(Painting { strokes }, seed)
}

test "strokes of the cloth among the others do just what the slow model says" (seed: Int) {
  set_time_limit(120s)

  // With only a few dawns, the cloth often meets both salt of its own day and older salt.
  var rng = random.new(seed)
  days = List.filled_by(1 + rng.below(3), _ => Day(rng.below(14)))
  strokes =
    scribbles(seed, cloths: 2).map(made => Stroke { ..made, day: days[rng.below(days.size)] })
  expect_what_the_model_says(Painting { strokes }, seed)
}
