// What the page says when a stroke comes to nothing.
import worker { Kept }
import widgets/toasts
import ./calendar { Day }
import ./easel { Easel }
import ./painting { Painting }
import ./setback { Setback }

// The cloth's give the day, since the slider may be showing salt that lands on another.
table remark(setback: Setback, day: Day) -> Text {
  :nothing_took | _ => "Nothing took, because the skin there is salted, already sown or grown over."
  :no_bare_skin | _ => "The salt found no bare skin, because mold has grown over all of it there."
  :no_salt      | _ => "There was no salt to wipe there on day {day}."
  :older_salt   | _ => "That salt had set by day {day}. To wipe it, choose the salt’s own day in “Lands on”."
}

// The painting as each stroke left it, until an easel has seen whether that stroke did anything.
var unchecked = Deque<Painting>()
pub live has_unchecked = not @unchecked.is_empty()

pub fn check_later(take painted: Painting) { @unchecked.push_back(painted) }

pub fn check_strokes(edit easel: Kept<Easel>) {
  while @unchecked.pop_front() is some(painted) {
    found = await easel.run(it => it.setback(painted)) else continue
    toasts.show(remark(found, painted.strokes[painted.strokes.size - 1].day))
  }
}
