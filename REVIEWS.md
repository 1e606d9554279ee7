# Reviews

## 2027-01-09, at 7d706af

Two small bugs, and none in SPEC.md's three rules. Seconds count from "Act natural", and the presses are of Space.

### What was tried

- 8,000 games of random presses on all four cakes, 926 of them with an errand. An onlooker's own record was
  compared with when she learns, which places she reopens, and each "staring" or "lingered" that she writes.
- The built page in Chromium: keys, the mouse and two fingers, mixed with pauses and restarts; letting go outside the
  board; odd `?room=` values; and pictures from 320 to 1,280 pixels wide.
- Stars, in the simulated browser: a worse game after a better one, another tab's save, full storage (the player is
  told), and a save that's cut short (the stars are hidden, and the text is kept).
- Not tried: other browsers, how it sounds, and whether every room can be won.

### Bugs

1. **The advice names a decoy when none is left.**
   - Input: wedding cake, `/?room=67`, held 1.9–2.9, 9.3–9.5, 13.6–22.6, 29.0–29.1, 35.7–36.7 and 37.1–46.1.
   - Right answer: advice that can be followed. The errands' ticket (87158df) says that it goes by what's hidden
     now. At 47.0 four cards say "Searched", two say "Blames you" and one says "The plate!".
   - It did: say "Freeze on something that blames the cat or the toddler, and let her see you stare." The tests'
     cunning player is told this with no such thing left in 30 of the wedding's rooms 0 to 99, for 7 seconds on
     average, and in 16 of the birthday's.
2. **A late tap of Space turns the sound back on.**
   - Input: sponge cake, `/?room=1`. After "Act natural", click "Turn sound off". When he's caught at 7:13, tap Space
     in the two seconds before her report.
   - Right answer: the sound stays off. Space has worked only the eyes since that click, and a player can't stop
     tapping at the very moment that he's caught.
   - It did: turn the sound on, and save that for later games.

### For the owner to decide

1. **Should the advice warn of where the toddler is taking the plate?** It says nothing until he has put it down,
   which can be too late. Birthday cake, room 10, with taps at 0.1 and 11.0, and held from 11.2. She heads for the
   armchair from 14.3, and the plate is on its way there from 16.0. Through her last look the advice is "You look
   shifty". It says "She's after the plate!" at 22.1, and she finds it at 22.8 without looking round again.
2. **Should her note give the reason that she set out for, or her latest?** README.md says that a stare that she set
   out for stays a stare, but a later reason can replace it. Carrot cake, room 75, held 2.9–3.4, 7.5–7.6 and
   9.7–12.7. She sets out with "You were staring at the piano.", never changes course, and writes "Biscuit wouldn't
   look at the piano." She did see both. In the random games, 41 of the 8,641 finds that began with a stare were put
   down to something else.
3. **Should half a second's stare be enough to send her?** It moves the magnifying glass, but can fade before she
   takes a step. Sponge cake, room 2, held from the start until 3.5. The glass moves to the toddler at 3.3 and back
   at 5.1, and she searches the piano. Letting go after half a second of her first look failed in 707 of 1,853
   tries.

## 2027-01-09, at 73b88fe

A second look at the same code, where the first didn't go. Three small bugs, all in how the page is drawn, and none
in the rules. The first review's bugs and questions still stand.

### What was tried

- Whether rooms can be won. A search that chooses five times a second found three stars in each of rooms 0 to 499,
  on all four cakes.
- Lazy ways to win: one press that's held to the end, staring at just one place, and holding only when she is or
  isn't watching. The first escapes the blame in 8% of 6,000 sponge games, and the rest do worse. None does on the
  last two cakes.
- The chart, in 4,000 games. Each find that's put down to staring or lingering has a look drawn in its lane. Two
  pins can overlap, but were never nearer than a third of their width.
- The released page in Chromium, at 31 window sizes, and with large text, high contrast and storage blocked. Also
  leaving and coming back, unmuting from another tab, a processor 12 times slower (the clock keeps time), 12 games
  in a row (memory levels off), and that her warning's notes reach the synthesizer.
- Not tried: other browsers, a real phone, a screen reader, and listening to it.

### Bugs

1. **In high contrast, every bar is blank.**
   - Input: Chromium with `forced-colors: active` emulated, which is what Windows' contrast themes turn on, in light
     or dark. Sponge cake, `/?room=1`, with Space held from the start until 21.0.
   - Right answer: README.md says that each card shows how much she suspects its place, and that a wink is aimed at
     the card that's lit. Here the bars should be about half full, the shifty meter at 690 of 800, and the toddler's
     card lit.
   - It did: show none of the seven bars, nothing in the shifty meter, and the same border on every card. The key's
     colors and the ring that times a search are gone too. No number stands in for any of them.
2. **In a small window that's wider than it's tall, the room covers the advice.**
   - Input: sponge cake, `/?room=1`, at 640 by 600, or at 540 by 520. It happens in such windows up to about 650
     pixels wide, if they're over 512 high.
   - Right answer: words that can be read, as they can at 670 by 600.
   - It did: at 640, hide the top of the advice's first line. At 540 it hides that whole line and the heading's last
     word, and the briefing's words run off their card, dark on dark.
3. **The notice of a failed save has a "Dismiss" that can hardly be read.**
   - Input: block sites from saving data in Chromium's settings, begin any cake, and click "Turn sound off".
   - Right answer: a label that can be read, since the notice is in the way. At 390 by 664 it covers the advice and
     the key, and it's still there 12 seconds later.
   - It did: draw it nearly black on dark purple (#151313 on #4f4061, a contrast of 2 to 1).

### For the owner to decide

1. **Is the birthday cake now hard enough?** It's as easy to last on as the sponge. A player who sends the toddler
   as soon as he can, and then only lures her off harm and meets her eye, lasts in 783 of rooms 0 to 999. Before her
   second thoughts it was 905, and the tests' cunning player lasts in 771 on the sponge. Escaping the blame is
   harder than on the sponge: 465 against 757.
