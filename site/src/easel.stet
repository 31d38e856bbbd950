// All of the heavy work: growing a painting, and turning it into pixels. The page keeps an Easel in
// a worker, where it runs as Wasm.
import ./calendar { Day, Minute, day_of, last_day }
import ./grid { Patch }
import ./growth { Growth }
import ./laws
import ./painting { Painting }
import ./peach
import ./picture/coat { Coat }
import ./picture/marks
import ./picture/pixels { Layer, Pixel, patch_under }
import ./picture/portrait { Portrait }
import ./schedule { Schedule, grown_from_schedule }
import ./setback { Setback }
import ./skin { Grounds, Skin }
import ./survey { Finding, Survey }

// The strokes that have landed by some day, and all that would follow if no more came. Mold is
// blurred and shaded with an eye to what grows next, so a scene that knew of a later stroke would
// give it away. The picture changes scene at each dawn that has strokes, and
// `painting.scenes_join_up` proves that the scenes agree with the whole painting.
type Scene { schedule: Schedule, ground: Grounds, growth: Growth, marked_skin: Layer, coat: Coat }
  claim @coat.waits_for(@growth, @ground)
  claim laws.seams_stay_bare(@growth.arrivals)
  claim every patch: Patch {
    if @ground[patch] == :salted { @growth.arrivals[patch] is none }
  }

fn Scene.new(schedule: Schedule, take skin: Skin, portrait: Portrait) -> Scene {
  claim result.schedule == schedule
  claim result.ground == grown_from_schedule(schedule, old skin).0.ground
  claim result.growth == grown_from_schedule(schedule, old skin).1

  // Specks lie only beside their spores, and never on skin that no colony will hold.
  claim every pixel: Pixel {
    if not marks.may_show_speck(result.growth, patch_under(pixel)) {
      result.marked_skin.get(pixel) == marks.unsown(portrait, result.ground).get(pixel)
    }
  }

  growth = schedule.grow(edit skin)
  marked_skin = marks.marked(portrait, skin.ground, growth)
  coat = Coat.of(growth, skin.ground, portrait.light)
  Scene { schedule, ground: skin.ground, growth, marked_skin, coat }
}

fn Scene.picture(self, light: [F32], now: Minute) -> List<u8> {
  claim every pixel: Pixel {
    if @is_bare(pixel, now) { result.le32(4 * pixel) == @marked_skin.get(pixel) }
  }

  to_bytes(@coat.over(@marked_skin, light, now))
}

spec fn Scene.is_bare(self, pixel: Pixel, now: Minute) -> Bool {
  @ground[patch_under(pixel)] != :air and @growth.owner(patch_under(pixel), now) is none
}

// Four bytes for each pixel, as a canvas takes them.
fn to_bytes(layer: Layer) -> List<u8> {
  claim every pixel: Pixel { result.le32(4 * pixel) == layer.get(pixel) }

  var bytes = List<u8>()
  for color in layer { bytes.put_le32(color) }

  bytes
}

// For each day, a scene whose latest strokes land then, if one has been worked out.
type Shelf = List<Scene?> where it.size == last_day

pub unique type Easel { fresh_skin: Skin, portrait: Portrait, scene: Scene, shelf: Shelf }
  // Scenes are only kept to save time. Each is what working it out afresh would give.
  claim identical(@scene, Scene(@scene.schedule, @fresh_skin, @portrait))
  claim every found in @shelf {
    if found is some(kept) {
      identical(kept, Scene(kept.schedule, @fresh_skin, @portrait))
    }
  }

export fn Easel.new() -> Easel {
  fresh_skin = peach.fresh_skin()
  portrait = Portrait()
  scene = Scene(Painting {}.schedule(0), fresh_skin, portrait)
  Easel { fresh_skin, portrait, scene, shelf: List.filled(last_day, none) }
}

export fn Easel.picture(edit self, painting: Painting, now: Minute) -> List<u8> {
  // A painting and a day always give the same pixels, whatever was shown in between.
  claim identical(@fresh_skin, old @fresh_skin) and identical(@portrait, old @portrait)
  claim identical(@scene, Scene(painting.schedule(day_of(now)), @fresh_skin, @portrait))
  claim result == @scene.picture(@portrait.light, now)

  // Skin shows no mold until a colony holds it.
  claim every pixel: Pixel {
    if @scene.is_bare(pixel, now) { result.le32(4 * pixel) == @scene.marked_skin.get(pixel) }
  }

  schedule = painting.schedule(day_of(now))
  if schedule != @scene.schedule {
    next = if @shelf[schedule.latest_day()].take() is some(kept) and kept.schedule == schedule {
      kept
    } else {
      Scene(schedule, @fresh_skin, @portrait)
    }

    previous = replace(edit @scene, next)
    day = previous.schedule.latest_day()
    if previous.schedule == painting.schedule(day) { @shelf[day] = previous }
  }

  @scene.picture(@portrait.light, now)
}

// Works out the painting's scene for one of these days ahead of time, so that the slider needn't
// wait for it. It returns false if they were all ready.
export fn Easel.prepare(edit self, painting: Painting, days: List<Day>) -> Bool {
  claim identical(@scene, old @scene)

  for day in 0..last_day {
    if @shelf[day] is some(kept) and kept.schedule != painting.schedule(day) { @shelf[day] = none }
  }

  for day in days {
    schedule = painting.schedule(day)
    if @shelf[schedule.latest_day()] is none and schedule != @scene.schedule {
      @shelf[schedule.latest_day()] = Scene(schedule, @fresh_skin, @portrait)
      return true
    }
  }

  false
}

export fn Easel.setback(self, painting: Painting) -> Setback? {
  // So all that's claimed in setback.stet holds of what the page is told.
  claim result == setback.of_last_stroke(painting, @fresh_skin)

  setback.of_last_stroke(painting, @fresh_skin)
}

// These two describe the last picture, so they take the same minute that it did.
export fn Easel.count(self, now: Minute) -> Survey {
  claim result.is_count_of(@scene.ground, @scene.growth, now)

  survey.count(@scene.ground, @scene.growth, now)
}

export fn Easel.inspect(self, patch: Patch?, now: Minute) -> Finding {
  claim if patch is some(pointed) {
    @scene.growth.owner(pointed, now)
      == if result is :mold(arrival) { some(arrival.colony) } else { none }
  }

  // Nothing ever grows where the notebook finds salt or a seam.
  claim if patch is some(pointed) and result is :salted | :seam(_, _) {
    @scene.growth.arrivals[pointed] is none
  }

  survey.inspect(@scene.ground, @scene.growth, patch else return :air, now)
}
