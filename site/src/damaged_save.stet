// The latest saved shop that couldn't be read, which is kept until the seller discards it.
import storage
import ./desk { shop_key }
import ./shop { Shop }

// Before the desk's slot saves over text that it can't read, it copies that to this key. If another
// text is there, it adds ".2" to the key, then ".3", and so on.
const copy_key = "{shop_key}.unread"

pub var text: Text? = none

live other_tabs = storage.watch(shop_key, on.outside_change: find())

task find_at_start { find() }

fn find() {
  damaged = still_in_place() else {
    @text = if copy_keys().last() is some(key) { Storage.get(:local, key) } else { none }
    return
  }

  // The slot makes no copy of a text that it has had before, so an older one could pass for the
  // latest if it were left.
  if Storage.set(:local, copy_key, damaged) { remove(copy_keys().filter(key => key != copy_key)) }
  @text = damaged
}

// Does nothing if a later save has been damaged since `seen` was offered.
pub fn discard(seen: Str) {
  find()
  if @text != seen { return }
  if still_in_place() is not none { remove([shop_key]) }
  remove(copy_keys())
  find()
}

fn still_in_place() -> Text? {
  saved = try Storage.get(:local, shop_key)
  if Shop.read(saved) is none { saved } else { none }
}

// The oldest comes first.
fn copy_keys() -> List<Text> {
  Storage.keys(:local).filter(key => key.starts_with(copy_key)).sorted_by(key => key.size)
}

fn remove(keys: [Text]) {
  for key in keys { _ = Storage.set(:local, key, none) }
}
