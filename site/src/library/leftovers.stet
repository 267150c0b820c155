// Deals with stored text that isn't among her phrases, such as text that couldn't be read.
part of library

var has_leftovers = false

// A live value can't read storage, so this task does, for as long as there are no phrases. It looks
// again when she returns, since a tab that's asleep hears of no changes.
task look_for_leftovers {
  run while @phrases.is_empty()

  empty = json.encode(Memory())
  loop {
    @has_leftovers = stored_keys().any(((area, key)) => Storage.get(area, key) != empty)
    await Window.wait_for(["visibilitychange"])
  }
}

// Another tab may store or remove leftovers without changing the phrases, and then the slot says
// nothing. No code reads this. A watch is started by declaring it, and lasts as long as the page.
live watch = storage.watch(storage_key, on.outside_change: look_for_leftovers.restart())

fn remove_all_text() {
  for (area, key) in stored_keys() { _ = Storage.set(area, key, none) }
  look_for_leftovers.restart()
}

// Beside its own key, a slot sets aside text that it couldn't read, or read only in part. The first
// version of the page may have left some too.
fn stored_keys() -> List<(StorageArea, Text)> {
  [StorageArea.unsent, :local].flat_map(area => {
    Storage.keys(area).filter(key => key.starts_with(storage_key)).map(key => (area, key))
  })
}

task report_unreadable {
  run while @saved.is_unreadable

  say_unreadable()
}

fn say_unreadable() {
  message = "Your saved phrases couldn't be read, so the mirror is starting afresh."
  toasts.show(message, kind: :warning, duration: 0s)
}
