// The slot hears of another tab's changes by itself, unless this tab is frozen or she has left it
// by a link. Either way, a change ends in `drop_copies`.
part of library

task catch_up_on_return {
  loop {
    await Window.wait_for(["visibilitychange"])
    @saved.read_again()
  }
}
