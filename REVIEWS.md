# Reviews

## 2027-01-09, of 4727a86

I played the built page in headless Chromium, with no sound card, and noted each note that it gave to Web Audio.

- On a simulated clock, I ran random sessions of calls, cards, stars, settings, erasures, Undo and Again against a model of my own. That was 1,590 calls, 978 runs of Again and 280 erasures. Every reply and repeat kept the rules.
- On the real clock, I tried chords, double clicks and taps on Again, held keys, Backspace in dialogs, 4,500 phrases, and phrases of up to 3,000 notes.
- I also tried 23 window sizes, two tabs, full storage, and saved text that was cut short.

### Bugs

**1. The first chord of a visit is split, and is saved that way.**

- Input: keep [C4 E4 G4] [A4 F4 C5] [D5 B4 G4], open the page, and wait three seconds. As the first thing that you play, press G4, C4 and E4, 10 ms apart, and hold each for 200 ms. Use the real clock, and send each key on time, without waiting for the page to take the one before.
- Right: the keys land within 60 ms, so they're one chord (README.md, "Its rules"). The reply is A4 F4 C5 D5 B4 G4, and there's still one phrase. This is case 1 of the ticket on chords.
- Seen, on 8 of 8 visits: there's no reply, and the caption is "The mirror doesn't know what follows C4–E4 yet." The lone chord is kept as phrase 2, with C4 from 148 to 240 ms after G4, so the mirror learns a step that she never played. The browser's own times for the three keys were within 32 ms.
- An empty page split its first chord 5 times of 5, and three fingers did 3 times of 3.
- Later chords are sometimes split too. The same chord, played again on those visits, was split 2 times of 8. In runs of 40 chords, from 1 to 3 were saved as wider than 60 ms when the shelf had nine phrases, and none when it was empty. These rates will depend on the machine.

**2. If the mouse is holding a key, its slightest move cuts off a repeat and plays a note.**

- Input: keep C4 D4 E4 F4. Play C4 D4, and let the reply end. Play G4, and then hold D4 down with the mouse. Press Backspace, move the mouse one pixel within that key, and let go.
- Right: G4 D4 is kept and gets no reply, and the repeat, E4 F4, plays in full, as the ticket says for Again in the middle of a phrase. She has pressed no other key. That's what happens when a computer key holds the note.
- Seen, each time: the repeat stops after E4, and D4 is struck a second time. That D4 is then answered, and the new reply takes a place among the five.

**3. With long phrases on the shelf, replies lose their rhythm, and a repeat's differs from its reply's.**

- Input: keep nine phrases of 1,000 random notes, each 120 ms after the last and held for 100. That's two minutes of playing for each. At 1280 by 800, on the real clock, play C4, let the reply end, and press Backspace.
- Right: the 48 notes are 120 ms apart both times, since "a repeat has exactly the notes, starting times and holds that the reply had".
- Seen: gaps were as long as 268 ms. The last note was 400 ms late in the reply and 902 ms late in its repeat, and on a second try 403 and 221. With nine phrases of 2,000 notes, it was from 4.4 to 5.7 s late, in a reply of 5.6 s.
- Nine phrases of 500 notes drifted on one try of two. Nine of 200 kept time, as did one of 3,000. The machine had no GPU, so the sizes may differ elsewhere.

### For the owner to decide

README.md gives the first three, so they look deliberate.

- **Undo doesn't bring a reply back.** Keep C4 D4 E4 F4, play C4 D4, and hear E4 F4. Erase phrase 2, which is the call and lent no note, and press Undo. Again is disabled, and that reply is gone for good. The ticket says that replies are remembered until a reload.
- **Any change in another tab withdraws an Undo.** Erase phrase 1, and star phrase 2 in another tab. The Undo goes at once, so phrase 1 can't be had back.
- **With storage full, an erased phrase can return.** I played two phrases, erased an older one and reloaded. The two were gone, and the erased one was back. The page had said that it couldn't save.
- **Undos pile up over the shelf, and then off the screen.** At 844 by 390, erase four phrases a second apart. The fourth Undo is mostly above the window until the first has gone. At 390 by 760, four of them cover every card's cross.

### What's called proved

In a scratch copy I made five slips at once, and all 95 claims were still proved. Again kept its repeat as a phrase, an erasure dropped no remembered reply, a key didn't interrupt, a card's reply wasn't remembered, and notes began late. I didn't run the tests on that copy. README.md now says that those parts are only tested.

## 2027-01-09, of 09ddbd4

The code is as it was in the review above, so its three bugs stand. I looked elsewhere, again in headless Chromium with no sound card or GPU, and all on the real clock. Apart from what's listed below, these went right:

- The keys after Stop, Undo, F8, "Show me" and each dialog, two Undos for the same number, and Enter held on a cross.
- 48 changes over 24 visits, with reloads, a killed browser, a second tab and a date that jumps either way. So did a crash just after the first version's phrases were moved. "Erase all" leaves no note in IndexedDB.
- Blocked storage, eleven kinds of odd saved text, and "N phrases" with up to 3,000 phrases, where it takes 4 s to open.
- Ten threads through 60 rounds of resizing and pressing a marker, a reply in a hidden tab, and an Arabic locale.

### Bugs

**1. A key that's held as she goes Back stays down when she returns, and the mirror stops answering.**

- Input: keep C4 D4 E4 F4, and come to the page from another one. Hold H, which is A4, and press the mouse's Back button. Let go of H, and press Forward. Play C4 D4 and wait six seconds, and then do that again.
- Right: she's holding no key, so each pause ends a phrase, which is kept and answered (SPEC.md, "at each pause"). The first reply is E4 F4.
- Seen, 5 times of 5: A4 is drawn as down, and the caption stays at "The mirror is listening…". Neither call is answered or put on the shelf. When she next presses H, it makes no sound, but frees the key. The two calls are then saved as one phrase, C4 D4 C4 D4, with a gap of four seconds. The mirror borrows that step from D4 to C4, which she never played within a phrase.
- It needs the browser to bring the page back from its back-forward cache. In an earlier try, Chromium loaded the page afresh, and nothing stuck. The other page was on the same site.

**2. A reply that's resumed runs two steps together, or plays them in the wrong order.**

- Input: keep C4 D4 E4 F4 G4 A4 B4 C5, with each note 300 ms after the last and held for 200. Play C4 alone. About 530 ms into the reply, go to another page in that tab, and come Back a second later.
- Right: G4 comes at least 300 ms after F4. README.md says that a frozen reply "carries on from where it was", and SPEC.md that every consecutive pair of its notes occurs in a kept phrase.
- Seen, in the starting times given to Web Audio: G4 began 38 ms before F4. So the reply went D4 E4 G4 F4 A4, with three pairs that she never played. Leaving 50 ms later put G4 20 ms after F4, as a chord.
- On all 8 tries, leaving from 380 to 730 ms in, one gap was cut short, to between −38 and 223 ms. Freezing the tab for two seconds cut one to 112 ms. The other gaps were right.

### For the owner to decide

- **The longer she plays without a pause, the less exactly her rhythm is kept.** On an empty page, I twice played 1,200 notes, 150 ms apart. Among the first 200 gaps, 2 and 3 were saved more than 30 ms out. Among the last 200 it was 32 and 25, ranging from 32 to 363 ms, while the browser's own times for those keys were 140 to 160 ms apart. README.md names this gap. It may be the earlier review's first bug, so try this input when that's fixed.
- **Unreadable text that's large stops anything being saved.** Save 2,200 phrases of 40 notes, which is 3 MB, and cut off the last five characters. The page says that it's "starting afresh", but the next phrase can't be saved, and is gone after a reload. It says that it couldn't save, but doesn't point her to "Erase all". README.md says that nothing saved stops her from keeping a phrase.
- **The cards move under her finger during a reply.** At 390 by 760, keep the ten phrases C4 D4, D4 E4 and so on up to E5 F5, and play C4. Within three seconds, one spot is the cross of each of phrases 1 to 7 in turn. So she could erase or star the wrong one.
- **Again ignores a tap while another finger holds a key.** The phrase goes on and gets a new reply. Browsers treat most buttons that way, but the ticket has Again work in the middle of a phrase.
- **With forced colors, as in a high-contrast theme, no key has a dot,** and the black keys are see-through outlines.
- **"Your changes couldn't be saved" lies over the keys** until it's dismissed. It covers part of eight of the eleven white keys at 844 by 390, and of six at 1280 by 800.
