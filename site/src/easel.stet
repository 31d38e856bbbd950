// All of the heavy work: growing a painting, and turning it into pixels. The page keeps an Easel in
// a worker, where it runs as Wasm.
import ./calendar { Minute }
import ./painting { Painting }
import ./peach
import ./picture/coat { Coat }
import ./picture/portrait { Portrait }
import ./skin { Skin }

pub unique type Easel {
  fresh_skin: Skin,
  portrait: Portrait,
  // The latest painting, and what has been worked out from it.
  painting: Painting,
  coat: Coat,
}

export fn Easel.new() -> Easel {
  Easel {
    fresh_skin: peach.fresh_skin(),
    portrait: Portrait(),
    painting: Painting {},
    coat: Coat.bare(),
  }
}

// Four bytes for each pixel, as a canvas takes them.
export fn Easel.picture(edit self, painting: Painting, now: Minute) -> List<u8> {
  if painting != @painting { @regrow(painting) }
  var bytes = List<u8>()
  for color in @coat.over(@portrait.colors, @portrait.light, now) { bytes.put_le32(color) }
  bytes
}

fn Easel.regrow(edit self, painting: Painting) {
  var skin = copy @fresh_skin
  @coat = Coat.of(painting.grow(edit skin), @portrait.light)
  @painting = painting
}
