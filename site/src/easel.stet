// All of the heavy work: growing a painting, and turning it into pixels. The page keeps an Easel in
// a worker, where it runs as Wasm.
import ./picture/portrait { Portrait }

pub unique type Easel { portrait: Portrait }

export fn Easel.new() -> Easel { Easel { portrait: Portrait() } }

// Four bytes for each pixel, as a canvas takes them.
export fn Easel.picture(self) -> List<u8> {
  var bytes = List<u8>()
  for color in @portrait.colors { bytes.put_le32(color) }
  bytes
}
