// All of the heavy work: growing a painting, and turning it into pixels. The page keeps an Easel in
// a worker, where it runs as Wasm.
import ./calendar { Minute }
import ./grid { Patch }
import ./growth { Growth }
import ./painting { Painting }
import ./peach
import ./picture/coat { Coat }
import ./picture/marks
import ./picture/pixels { Layer }
import ./picture/portrait { Portrait }
import ./skin { Grounds, Skin }
import ./survey { Finding, Survey }

// A painting, and all that has been worked out from it. None of this depends on the day.
type Scene { painting: Painting, ground: Grounds, growth: Growth, marked_skin: Layer, coat: Coat }

fn Scene.new(painting: Painting, take skin: Skin, portrait: Portrait) -> Scene {
  growth = painting.grow(edit skin)
  marked_skin = marks.marked(portrait, skin.ground, growth)
  coat = Coat.of(growth, skin.ground, portrait.light)
  Scene { painting, ground: skin.ground, growth, marked_skin, coat }
}

pub unique type Easel { fresh_skin: Skin, portrait: Portrait, scene: Scene }

export fn Easel.new() -> Easel {
  fresh_skin = peach.fresh_skin()
  portrait = Portrait()
  scene = Scene(Painting {}, fresh_skin, portrait)
  Easel { fresh_skin, portrait, scene }
}

// Four bytes for each pixel, as a canvas takes them.
export fn Easel.picture(edit self, painting: Painting, now: Minute) -> List<u8> {
  if painting != @scene.painting { @scene = Scene(painting, @fresh_skin, @portrait) }
  var bytes = List<u8>()
  for color in @scene.coat.over(@scene.marked_skin, @portrait.light, now) { bytes.put_le32(color) }
  bytes
}

// These two describe the painting that was last passed to `picture`.
export fn Easel.count(self, now: Minute) -> Survey {
  survey.count(@scene.ground, @scene.growth, now)
}

export fn Easel.inspect(self, patch: Patch?, now: Minute) -> Finding {
  survey.inspect(@scene.ground, @scene.growth, patch else return :air, now)
}
