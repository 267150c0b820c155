// The first version of the page kept the phrases in `:local`. They stay there until they're safe.
part of library

task move_from_first_version {
  text = Storage.get(:local, storage_key) else return
  if @saved.found is not none { return }
  memory = json.try_decode<Memory>(text) else {
    if not @saved.is_unreadable { say_unreadable() }
    return
  }

  @saved.set(memory)
  if not @saved.has_failed { _ = Storage.set(:local, storage_key, none) }
}
