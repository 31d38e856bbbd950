// Saved paintings that couldn't be read. The page says so, and keeps their texts until the painter
// lets them go.
import json
import page { StorageArea }
import widgets/toasts
import ./painting { Painting }
import ./saving

const could_not_read =
  "Your saved painting couldn’t be read. Its text is still kept in this browser."

// This draws nothing itself. Each toast goes when its task stops, and only a toast with a button
// can be taken away like that.
pub view UnreadableNotices() {
  task report {
    run while saving.is_unreadable

    _ = await toasts.show_with_button(could_not_read, "OK", kind: :warning, duration: 0s)
  }

  task offer_to_make_room {
    run while saving.has_failed

    if await offer_to_discard() { saving.save_again() }
  }
}

// Returns true if there were any, and the painter agreed.
fn offer_to_discard() -> Bool {
  kept = texts()
  (offer, yes) = match kept.size {
    0 => return false
    1 => ("An unreadable painting is taking up room.", "Discard it")
    else => ("Some unreadable paintings are taking up room.", "Discard them")
  }

  is_agreed = await toasts.show_with_button(offer, yes, kind: :warning, duration: 0s)
  if is_agreed { discard(kept) }
  is_agreed
}

// A slot leaves such text under its own key, until a save moves it to KEY.unread, KEY.unread.2 and
// so on. Earlier versions of the page did the same in `:local`.
fn possible_places() -> List<(StorageArea, Text)> {
  var found = List<(StorageArea, Text)>()
  for area in [StorageArea.unsent, :local] {
    for key in Storage.keys(area) {
      if key == saving.key or key.starts_with("{saving.key}.unread") { found.push((area, key)) }
    }
  }

  found
}

fn texts() -> Set<Text> {
  var kept = Set<Text>()
  for (area, key) in possible_places() {
    text = Storage.get(area, key) else continue
    if key != saving.key or json.try_decode<Painting>(text) is none { kept.add(text) }
  }

  kept
}

// This goes by the text, since another tab may have moved it, or saved a painting in its place.
fn discard(unwanted: Set<Text>) {
  for (area, key) in possible_places() {
    text = Storage.get(area, key) else continue

    // If the browser refuses, the text stays, and the page goes on saying that it can't save.
    if unwanted.has(text) { _ = Storage.set(area, key, none) }
  }
}
