// The painter's own painting, and how it's kept in the browser. Changes come through history.stet,
// so that they can be undone.
import storage
import widgets/toasts
import ./history
import ./painting { Painting }
import ./stroke { Stroke }

pub const key = "painting"
const could_not_save = "Your changes couldn't be saved on this device."

// Earlier versions of the page saved here. Their painting stands in until this one has saved.
live inherited = storage.slot(key, Painting {})

// `:unsent` is the one area that outlasts a killed browser. If another tab paints, this one forgets
// its history, or Undo would erase that tab's strokes.
live slot = storage.slot(
  key,
  @inherited.value,
  area: :unsent,
  shows_notice: false,
  on.outside_change: history.forget(),
)

// This has every change, even those that storage was too full to take. As a live value, it
// would make each change to a large painting slower.
pub fn own_painting() -> Painting { @slot.value }

pub live has_failed = @slot.has_failed

// `found` has a new stroke even if storage is too full to take it.
pub live is_unreadable = @slot.found is none and (@slot.is_unreadable or @inherited.is_unreadable)

// After a failed save, the slot has what didn't fit, and only storage can say what's really kept.
fn stored_text() -> Text? { Storage.get(:unsent, key) }

// The slot's own notice would lie over the slider.
task report_unsaved {
  run while @has_failed

  _ = await toasts.show_with_button(could_not_save, "OK", kind: :error, duration: 0s)
}

pub fn add(stroke: Stroke) { @slot.change(it => it.strokes.push(stroke)) }

// A tab that was frozen has missed the others' saves, so this looks before it replaces anything.
// Returns whether it went ahead, though storage may still have refused.
pub fn replace(take known: Painting, next: Painting) -> ignorable Bool {
  is_replaced = @slot.change(it => {
    if it != known { return false }
    it = next
    true
  })

  if not is_replaced {
    history.forget()
    toasts.show("Another tab has changed your painting, so it was left as it is.")
  } else if not @has_failed {
    @replacement_text = stored_text()
  }

  is_replaced
}

// Tries the save that failed once more, now that there may be room.
pub fn save_again() {
  // A `change` saves even if it changes nothing, and won't erase what another tab has saved. But it
  // takes an emptied key for such a save too.
  if stored_text() is none {
    @slot.set(@slot.value)
  } else {
    @slot.change(_ => {})
  }
}

// The rest of this file is for Undo, when the painting that it brings back no longer fits.

// A painting to go back to. Storage may have been too full for all of it, or have held it in an
// older and shorter form. So one that's about to be replaced has a backup of what was there.
pub type Version { pub readonly painting: Painting, backup: Backup? }
data Backup { text: Text? }

// What this tab last left in storage, other than by a stroke.
var replacement_text: Text? = none

pub fn current_version() -> Version { Version { painting: @slot.value, backup: none } }

pub fn backed_up(take left: Painting) -> Version {
  text = if @slot.is_unreadable { none } else { stored_text() }
  Version { painting: left, backup: Backup { text } }
}

pub fn go_back_to(version: Version) {
  is_replaced = replace(@slot.value, version.painting)
  if is_replaced and @has_failed and version.backup is some(backup) {
    put_back(backup, version.painting)
  }
}

fn put_back(backup: Backup, wanted: Painting) {
  // A save also fails if it would erase another tab's, so only this tab's own is taken back.
  if @slot.is_unreadable or stored_text() != @replacement_text { return }
  if not Storage.set(:unsent, key, backup.text) { save_first_strokes(wanted.strokes) }

  // This fails again, but has the page go on showing every stroke.
  @slot.set(wanted)
  @replacement_text = stored_text()
}

// Saves as many as fit, given that they don't all.
fn save_first_strokes(strokes: [Stroke]) {
  var fitting = 0, too_many = strokes.size
  while too_many - fitting > 1 {
    count = (fitting + too_many) / 2
    @slot.set(Painting { strokes: copy strokes[..count] })
    if @has_failed { too_many = count } else { fitting = count }
  }
}
