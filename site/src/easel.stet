// All of the heavy work: growing a painting, and turning it into pixels. The page keeps an Easel in
// a worker, where it runs as Wasm.
import ./calendar { Minute }
import ./painting { Painting }
import ./peach
import ./picture/coat { Coat }
import ./picture/marks
import ./picture/pixels { Layer }
import ./picture/portrait { Portrait }
import ./skin { Skin }

// A painting, and all that has been worked out from it. None of this depends on the day.
type Scene { painting: Painting, marked_skin: Layer, coat: Coat }

fn Scene.new(painting: Painting, take skin: Skin, portrait: Portrait) -> Scene {
  growth = painting.grow(edit skin)
  Scene {
    painting,
    marked_skin: marks.marked(portrait, skin.ground, growth),
    coat: Coat.of(growth, skin.ground, portrait.light),
  }
}

pub unique type Easel { fresh_skin: Skin, portrait: Portrait, scene: Scene }

export fn Easel.new() -> Easel {
  fresh_skin = peach.fresh_skin()
  portrait = Portrait()
  scene = Scene(Painting {}, fresh_skin, portrait)
  Easel { fresh_skin, portrait, scene }
}

// Four bytes for each pixel, as a canvas takes them.
export fn Easel.picture(edit self, painting: Painting, now: Minute) -> List<u8> {
  if painting != @scene.painting { @scene = Scene(painting, @fresh_skin, @portrait) }
  var bytes = List<u8>()
  for color in @scene.coat.over(@scene.marked_skin, @portrait.light, now) { bytes.put_le32(color) }
  bytes
}
