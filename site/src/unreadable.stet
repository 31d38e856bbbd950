// The texts of saved paintings that couldn't be read. They're kept until the painter lets them go.
import json
import page { StorageArea }
import widgets/toasts
import ./painting { Painting }

// Returns true if there were any, and the painter agreed.
pub fn offer_to_discard(slot_key: Str) -> Bool {
  kept = texts(slot_key)
  (offer, yes) = match kept.size {
    0 => return false
    1 => ("An unreadable painting is taking up room.", "Discard it")
    else => ("Some unreadable paintings are taking up room.", "Discard them")
  }

  is_agreed = await toasts.show_with_button(offer, yes, kind: :warning, duration: 0s)
  if is_agreed { discard(slot_key, kept) }
  is_agreed
}

// A slot leaves such text under its own key, until a save moves it to KEY.unread, KEY.unread.2 and
// so on. Earlier versions of the page did the same in `:local`.
fn possible_places(slot_key: Str) -> List<(StorageArea, Text)> {
  var found = List<(StorageArea, Text)>()
  for area in [StorageArea.unsent, :local] {
    for key in Storage.keys(area) {
      if key == slot_key or key.starts_with("{slot_key}.unread") { found.push((area, key)) }
    }
  }

  found
}

fn texts(slot_key: Str) -> Set<Text> {
  var kept = Set<Text>()
  for (area, key) in possible_places(slot_key) {
    text = Storage.get(area, key) else continue
    if key != slot_key or json.try_decode<Painting>(text) is none { kept.add(text) }
  }

  kept
}

// This goes by the text, since another tab may have moved it, or saved a painting in its place.
fn discard(slot_key: Str, unwanted: Set<Text>) {
  for (area, key) in possible_places(slot_key) {
    text = Storage.get(area, key) else continue

    // If the browser refuses, the text stays, and the page goes on saying that it can't save.
    if unwanted.has(text) { _ = Storage.set(area, key, none) }
  }
}
