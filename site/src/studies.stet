// Finished paintings to watch and to paint over. They're made of ordinary strokes.
import math { tau }
import ./painting { Painting }
import ./peach
import ./strains { Strain }
import ./stroke { Point, Stroke }

pub table Study | title: Str | note: Str {
  windfall      | "Windfall" | "five molds, left to themselves"
  mosaic        | "Mosaic"   | "rivals, packed close"
  keepsake      | "Keepsake" | "a heart fenced with salt"
  blossom       | "Blossom"  | "petals led by bruises"
}

pub fn Study.painting(self) -> Painting {
  strokes = match self {
    :windfall => windfall()
    :mosaic => mosaic()
    :keepsake => keepsake()
    :blossom => blossom()
  }

  Painting { strokes }
}

fn spot(strain: Strain, point: Point) -> Stroke {
  Stroke { brush: :mold(strain), radius: 10, path: [point] }
}

fn smear(strain: Strain, path: [(Int, Int)]) -> Stroke {
  Stroke { brush: :mold(strain), radius: 24, path: path.map(((x, y)) => Point { x, y }) }
}

// A point at this distance from the middle of the peach, so many turns clockwise from the top.
fn around(turns: F64, distance: F64) -> Point {
  Point.nearest(240.0 + distance * (turns * tau).sin(), 266.0 - distance * (turns * tau).cos())
}

fn windfall() -> List<Stroke> {
  [
    smear(:verdigris, [(318, 318)]),
    smear(:sulfur, [(215, 405), (185, 385)]),
    smear(:bishop, [(205, 270), (230, 215)]),
    smear(:ink, [(150, 310), (120, 315)]),
    smear(:veil, [(340, 150)]),
  ]
}

// The spots are set like a sunflower's seeds, each a golden angle on from the last.
fn mosaic() -> List<Stroke> {
  strains: [Strain; 6] = [:ink, :sulfur, :veil, :bishop, :verdigris, :ink]
  List.filled_by(
    26,
    i => spot(strains[i % 6], around(0.382 * F64(i), 34.0 * (F64(i) + 0.4).sqrt())),
  )
}

fn keepsake() -> List<Stroke> {
  fence = Stroke { brush: :salt, radius: 5, path: List.filled_by(61, i => on_heart(F64(i) / 60.0)) }
  strains: [Strain; 4] = [:bishop, :veil, :bishop, :ink]
  [fence] + List.filled_by(12, i => spot(strains[i % 4], around(F64(i) / 12.0, 138.0)))
}

fn on_heart(turns: F64) -> Point {
  t = turns * tau
  rise = 13.0 * t.cos() - 5.0 * (2.0 * t).cos() - 2.0 * (3.0 * t).cos() - (4.0 * t).cos()
  Point.nearest(242.0 + 88.0 * t.sin().powi(3), 252.0 - 5.5 * rise)
}

fn blossom() -> List<Stroke> {
  var strokes: List<Stroke> = [spot(:sulfur, around(0.0, 0.0))]
  for petal in 0..5 {
    turns = F64(petal) / 5.0 + 0.03
    strokes.push(Stroke {
      brush: :bruise,
      radius: 24,
      path: [around(turns, 66.0), around(turns, 130.0)],
    })

    strokes.push(spot(:bishop, around(turns, 56.0)))
    strokes.push(spot(:verdigris, around(turns + 0.1, 150.0)))
  }

  strokes
}
