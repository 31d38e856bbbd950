// Finished paintings to watch and to paint over. They're made of ordinary strokes.
import math { tau }
import ./calendar { Day }
import ./painting { Painting }
import ./peach
import ./strains { Strain }
import ./stroke { Point, Stroke }

pub table Study | title: Str | note: Str {
  windfall      | "Windfall" | "five molds, left to themselves"
  mosaic        | "Mosaic"   | "rivals, packed close"
  keepsake      | "Keepsake" | "a heart fenced with salt"
  blossom       | "Blossom"  | "petals led by bruises"
  eclipse       | "Eclipse"  | "tended from day to day"
}

pub fn Study.painting(self) -> Painting {
  strokes = match self {
    :windfall => windfall()
    :mosaic => mosaic()
    :keepsake => keepsake()
    :blossom => blossom()
    :eclipse => eclipse()
  }

  Painting { strokes }
}

fn spot(strain: Strain, point: Point, day: Day = 0) -> Stroke {
  Stroke { brush: :mold(strain), radius: 10, path: [point], day }
}

fn smear(strain: Strain, path: [(Int, Int)]) -> Stroke {
  Stroke { brush: :mold(strain), radius: 24, path: path.map(((x, y)) => Point { x, y }) }
}

// A point at this distance from the middle of the peach, so many turns clockwise from the top.
fn around(turns: F64, distance: F64) -> Point {
  Point.nearest(240.0 + distance * (turns * tau).sin(), 266.0 - distance * (turns * tau).cos())
}

fn windfall() -> List<Stroke> {
  [
    smear(:verdigris, [(318, 318)]),
    smear(:sulfur, [(215, 405), (185, 385)]),
    smear(:bishop, [(205, 270), (230, 215)]),
    smear(:ink, [(150, 310), (120, 315)]),
    smear(:veil, [(340, 150)]),
  ]
}

// The spots are set like a sunflower's seeds, each a golden angle on from the last.
fn mosaic() -> List<Stroke> {
  strains: [Strain; 6] = [:ink, :sulfur, :veil, :bishop, :verdigris, :ink]
  List.filled_by(
    26,
    i => spot(strains[i % 6], around(0.382 * F64(i), 34.0 * (F64(i) + 0.4).sqrt())),
  )
}

fn keepsake() -> List<Stroke> {
  fence = Stroke { brush: :salt, radius: 5, path: List.filled_by(61, i => on_heart(F64(i) / 60.0)) }
  strains: [Strain; 4] = [:bishop, :veil, :bishop, :ink]
  [fence] + List.filled_by(12, i => spot(strains[i % 4], around(F64(i) / 12.0, 138.0)))
}

fn on_heart(turns: F64) -> Point {
  t = turns * tau
  rise = 13.0 * t.cos() - 5.0 * (2.0 * t).cos() - 2.0 * (3.0 * t).cos() - (4.0 * t).cos()
  Point.nearest(242.0 + 88.0 * t.sin().powi(3), 252.0 - 5.5 * rise)
}

fn blossom() -> List<Stroke> {
  var strokes: List<Stroke> = [spot(:sulfur, around(0.0, 0.0))]
  for petal in 0..5 {
    turns = F64(petal) / 5.0 + 0.03
    strokes.push(Stroke {
      brush: :bruise,
      radius: 24,
      path: [around(turns, 66.0), around(turns, 130.0)],
    })

    strokes.push(spot(:bishop, around(turns, 56.0)))
    strokes.push(spot(:verdigris, around(turns + 0.1, 150.0)))
  }

  strokes
}

// The slowest mold has the peach to itself, until salt stops it at a circle. A quick one then
// flares out along bruises, and the last to be sown have time only to be stars.
fn eclipse() -> List<Stroke> {
  var strokes: List<Stroke> = [spot(:ink, around(0.0, 0.0))]
  for i in 0..6 { strokes.push(spot(:ink, around(F64(i) / 6.0, 34.0), day: 2)) }
  rim = List.filled_by(49, i => around(F64(i) / 48.0, 60.0))
  strokes.push(Stroke { brush: :salt, radius: 7, path: rim, day: 5 })
  for ray in 0..9 {
    turns = (F64(ray) + 0.5) / 9.0
    strokes.push(spot(:sulfur, around(turns, 71.0), day: 8))
    path: List<Point> = [around(turns, 92.0), around(turns, 165.0)]
    strokes.push(Stroke { brush: :bruise, radius: 10, path, day: 9 })
    strokes.push(spot(:veil, around(F64(ray) / 9.0, 160.0), day: 12))
  }

  strokes
}
