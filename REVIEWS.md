# Reviews

## 2027-01-09, of 4727a86

I played the built page in headless Chromium, with no sound card, and noted each note that it gave to Web Audio.

- On a simulated clock, I ran random sessions of calls, cards, stars, settings, erasures, Undo and Again against a model of my own. That was 1,590 calls, 978 runs of Again and 280 erasures. Every reply and repeat kept the rules.
- On the real clock, I tried chords, double clicks and taps on Again, held keys, Backspace in dialogs, 4,500 phrases, and phrases of up to 3,000 notes.
- I also tried 23 window sizes, two tabs, full storage, and saved text that was cut short.

### Bugs

**1. The first chord of a visit is split, and is saved that way.**

- Input: keep [C4 E4 G4] [A4 F4 C5] [D5 B4 G4], open the page, and wait three seconds. As the first thing that you play, press G4, C4 and E4, 10 ms apart, and hold each for 200 ms. Use the real clock, and send each key on time, without waiting for the page to take the one before.
- Right: the keys land within 60 ms, so they're one chord (README.md, "Its rules"). The reply is A4 F4 C5 D5 B4 G4, and there's still one phrase. This is case 1 of the ticket on chords.
- Seen, on 8 of 8 visits: there's no reply, and the caption is "The mirror doesn't know what follows C4–E4 yet." The lone chord is kept as phrase 2, with C4 from 148 to 240 ms after G4, so the mirror learns a step that she never played. The browser's own times for the three keys were within 32 ms.
- An empty page split its first chord 5 times of 5, and three fingers did 3 times of 3.
- Later chords are sometimes split too. The same chord, played again on those visits, was split 2 times of 8. In runs of 40 chords, from 1 to 3 were saved as wider than 60 ms when the shelf had nine phrases, and none when it was empty. These rates will depend on the machine.

**2. If the mouse is holding a key, its slightest move cuts off a repeat and plays a note.**

- Input: keep C4 D4 E4 F4. Play C4 D4, and let the reply end. Play G4, and then hold D4 down with the mouse. Press Backspace, move the mouse one pixel within that key, and let go.
- Right: G4 D4 is kept and gets no reply, and the repeat, E4 F4, plays in full, as the ticket says for Again in the middle of a phrase. She has pressed no other key. That's what happens when a computer key holds the note.
- Seen, each time: the repeat stops after E4, and D4 is struck a second time. That D4 is then answered, and the new reply takes a place among the five.

**3. With long phrases on the shelf, replies lose their rhythm, and a repeat's differs from its reply's.**

- Input: keep nine phrases of 1,000 random notes, each 120 ms after the last and held for 100. That's two minutes of playing for each. At 1280 by 800, on the real clock, play C4, let the reply end, and press Backspace.
- Right: the 48 notes are 120 ms apart both times, since "a repeat has exactly the notes, starting times and holds that the reply had".
- Seen: gaps were as long as 268 ms. The last note was 400 ms late in the reply and 902 ms late in its repeat, and on a second try 403 and 221. With nine phrases of 2,000 notes, it was from 4.4 to 5.7 s late, in a reply of 5.6 s.
- Nine phrases of 500 notes drifted on one try of two. Nine of 200 kept time, as did one of 3,000. The machine had no GPU, so the sizes may differ elsewhere.

### For the owner to decide

README.md gives the first three, so they look deliberate.

- **Undo doesn't bring a reply back.** Keep C4 D4 E4 F4, play C4 D4, and hear E4 F4. Erase phrase 2, which is the call and lent no note, and press Undo. Again is disabled, and that reply is gone for good. The ticket says that replies are remembered until a reload.
- **Any change in another tab withdraws an Undo.** Erase phrase 1, and star phrase 2 in another tab. The Undo goes at once, so phrase 1 can't be had back.
- **With storage full, an erased phrase can return.** I played two phrases, erased an older one and reloaded. The two were gone, and the erased one was back. The page had said that it couldn't save.
- **Undos pile up over the shelf, and then off the screen.** At 844 by 390, erase four phrases a second apart. The fourth Undo is mostly above the window until the first has gone. At 390 by 760, four of them cover every card's cross.

### What's called proved

In a scratch copy I made five slips at once, and all 95 claims were still proved. Again kept its repeat as a phrase, an erasure dropped no remembered reply, a key didn't interrupt, a card's reply wasn't remembered, and notes began late. I didn't run the tests on that copy. README.md now says that those parts are only tested.
