// Strokes and grown paintings that the rules' tests share. Places are patches, across and then
// down.
import ./calendar { Day, Minute, last_minute }
import ./grid { Patch, column, patch_at, patch_count, row }
import ./growth { Growth }
import ./painting { Painting }
import ./peach
import ./skin { Ground, Skin }
import ./strains { Strain }
import ./stroke { Brush, Point, Radius, Stroke }
import ./survey

// The radii of the palette's three widths.
pub const fine = 3
const medium = 10
pub const broad = 24

pub fn at(x: Int, y: Int) -> Patch { patch_at(x, y) else panic("that's off the grid") }

// As on the page, a stroke is Medium and lands on day 0 unless something else is chosen.
pub fn drag(brush: Brush, path: [(Int, Int)], day: Day = 0, radius: Radius = medium) -> Stroke {
  Stroke { brush, radius, path: path.map(((x, y)) => Point { x, y }), day }
}

pub fn tap(brush: Brush, x: Int, y: Int, day: Day = 0, radius: Radius = medium) -> Stroke {
  drag(brush, [(x, y)], day, radius)
}

// The skin and the mold at the end of the two weeks.
pub data Grown { skin: Skin, growth: Growth }

pub fn grown_on(take skin: Skin, strokes: List<Stroke>) -> Grown {
  growth = Painting { strokes }.grow(edit skin)
  Grown { skin, growth }
}

pub fn on_peach(strokes: List<Stroke>) -> Grown { grown_on(peach.fresh_skin(), strokes) }
pub fn on_flat_skin(strokes: List<Stroke>) -> Grown { grown_on(Skin.flat(), strokes) }

pub fn Grown.reached(self, x: Int, y: Int) -> Minute? { @growth.arrivals[at(x, y)]?.minute }
pub fn Grown.ground(self, x: Int, y: Int) -> Ground { @skin.ground[at(x, y)] }
pub fn Grown.salted(self) -> Int { @skin.ground.count(ground => ground == :salted) }

// The patches that a strain holds, from the top.
pub fn Grown.held_by(self, strain: Strain, now: Minute) -> List<(Int, Int)> {
  var places = List<(Int, Int)>()
  for patch in 0..patch_count {
    if @growth.owner(patch, now)?.strain == strain { places.push((column(patch), row(patch))) }
  }

  places
}

pub fn Grown.final_share(self, strain: Strain) -> Text {
  counts = survey.count(@skin.ground, @growth, last_minute)
  counts.percent(counts.held[Int(strain)])
}
