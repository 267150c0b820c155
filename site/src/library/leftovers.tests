import test_tabs { BrowserTab, css, open_tab, wait }
import ../listener { Listener }
import ../player {
  erase_everything, open_with_text, play, saved_text, shelved, stores_notes,
  with_first_version_text,
}
import ../speaker { Speaker }

with test_tabs, Speaker = Listener {}

const apology = "Your saved phrases couldn't be read, so the mirror is starting afresh."

// The second phrase has a note that's off the keyboard.
fn one_bad_note() -> Text {
  saved_text(["CD", "EF", "GA"]).replace(`"pitch":65`, `"pitch":200`)
}

test "saved text that can't be read leaves an empty mirror that still works" {
  tab = open_with_text(`{"phrases":[{"number":1,"notes":[{"pitch":3}]}]}`)
  play(tab, "CDC")
  wait(1300ms)
  expect shelved(tab) == "1" and Speaker.reply() == "D4"
}

test "the page says when it can't read her phrases, and Erase all removes them" {
  expect not open_tab("/").is_visible(apology)
  tab = open_with_text(one_bad_note())
  expect shelved(tab) == "" and tab.is_visible(apology)
  erase_everything(tab)
  expect not stores_notes(tab)
  tab.reload()
  expect not tab.is_visible(apology)
}

// The text is where this version keeps it, or where the first one did.
fn open_on_unreadable(text: Str) -> BrowserTab {
  if each(true, false) { return open_with_text(text) }
  tab = with_first_version_text(text)
  tab.visit("/")
  tab
}

test "whatever is wrong with the text, she's told until she dismisses it, and can play meanwhile" {
  set_time_limit(120s)
  text = saved_text(["CD", "EF"])
  tab = open_on_unreadable(
    each(
      one_bad_note(),
      text[..text.size - 1],
      text.replace(`"number":2`, `"number":1`),
      text.replace(`"number":2`, `"number":9223372036854775808`),
      text.replace("300", "-1"),
      "[".repeat(5000),
      "null",
      "",
    )
  )

  tab.set_frame_rate(1)
  play(tab, "GAG")
  wait(1300ms)
  expect shelved(tab) == "1" and Speaker.reply() == "A4"
  tab.click("Erase phrase 1")
  wait(10m)
  expect tab.count(css(".toast", showing: apology)) == 1
  tab.click("Dismiss")
  expect not tab.is_visible(apology)
}

fn offers_erase_all(tab: BrowserTab) -> Bool {
  tab.click("0 phrases")
  is_enabled = tab.is_enabled("Erase all")
  tab.click("Close")
  is_enabled
}

test "Erase all is there for as long as unreadable text is stored, and removes it" {
  set_time_limit(120s)
  tab = open_on_unreadable(one_bad_note())
  tab.set_storage_full(each(false, true))
  if each(false, true) {
    play(tab, "GA")
    wait(1300ms)
    tab.click("Erase phrase 1")
  }

  if each(false, true) { tab.reload() }
  expect stores_notes(tab) and offers_erase_all(tab)
  erase_everything(tab)
  expect not stores_notes(tab) and not offers_erase_all(tab)
  tab.reload()
  expect not tab.is_visible(apology) and not offers_erase_all(tab)
}

test "Erase all follows unreadable text that another tab stores or removes" {
  tab = open_tab("/")
  tab.click("0 phrases")
  expect tab.is_disabled("Erase all")
  is_asleep = each(false, true)
  if is_asleep { tab.hide() }
  tab.store(each(:unsent, :local), "phrases", one_bad_note(), is_heard: not is_asleep)
  if is_asleep { tab.show() }
  expect tab.is_enabled("Erase all")
  erase_everything(open_tab("/"))
  expect tab.is_disabled("Erase all")
}

test "phrases that can be read get no apology, wherever they were saved" {
  tab = with_first_version_text(saved_text(["CD"]))
  tab.visit("/")
  expect not tab.is_visible(apology)
  tab.store(:local, "phrases", one_bad_note())
  tab.reload()
  expect shelved(tab) == "1" and not tab.is_visible(apology)
}

test "erasing everything takes saved text that couldn't be read, or only in part" {
  tab = open_tab("/")
  text = saved_text(["GAG"])
  tab.store(:unsent, "phrases", each(text + "!", text.replace(`"gap"`, `"force":1,"gap"`)))
  play(tab, "CD")
  wait(1300ms)
  expect tab.stored_keys(:unsent).size == 2 and stores_notes(tab)
  erase_everything(tab)
  expect not stores_notes(tab)
}
