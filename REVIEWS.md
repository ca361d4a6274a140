# Reviews

## 2027-01-09, of 55db683

One bug was found. Everything was tried on the built page, in Chromium 156.

### Bug: the browser's Back button brings back an older evening, which then replaces the newer one

**Input,** all in one tab:

1. Open `/`. In a village evening, answer TAP → TAPE with PIN → PINE, and skip to leading.
2. Open `/index.html`, and carry on where you left off.
3. Lead SING → SANG, call in the big band, lead CAT → DOG and press Mute. Three lamps are lit.
4. Press the browser's Back button.
5. Lead RAT → RATS, reload, carry on and play the fanfare.

**The right answer.** After step 4, the big band is playing, three lamps are lit and Mute is on. After
step 5, the fanfare has four exchanges. README.md says that "an evening lasts as long as its tab", that
its band "never changes back" and that "Mute lasts as long as its tab".

**What the page did.** After step 4 it said "The village band is playing", one lamp was lit and Mute was
off. After step 5 the fanfare had only TAP → TAPE and RAT → RATS. The other two exchanges were gone from
the saved evening, with no warning, though starting over asks before it loses a fanfare.

It's the same if step 2 goes to another page or another site, and then to `/` again, as by a bookmark,
and step 4 goes back twice. Try both when mending it: after another site, the tab's storage also read as
the older evening at step 4, and a reload there showed one lamp.

### Known gaps, for the owner to decide

- **Some hands still have the dull answer.** It came up 7 times in 91 evenings, most of them the big
  band's. In five, the call had only one other answer. In two it had a second, whose words both end in S
  and so are never dealt. PENS → SEWS gets PEN and SEW, though PAN → SAW and PANS → SAWS both count. Is
  that what the ticket means by "hasn't two other answers to deal"? To see it, set the tab's `evening` in
  session storage to `{"seed":33786988,"calls_left":2,"entries":[],"band":"big"}`, and reload.
- **A hidden string can be read off two lines.** Each line shows two of its letters at most, as asked,
  but they needn't be the same two. The big band's lead PAW → WES, with the reply PAY → YES, hid YAS as
  Y·S on one line and ·A· on the next. Six of about 1,470 replies showed every letter of a hidden string
  of three or more. None was rude, and none was spelled in one piece.
- **A saved evening that's refused goes without a word.** With one unlisted word in its last exchange,
  the page opened on a new village evening, with no lamps and no notice. An edit to the songbook could do
  that to a player who reloads.
- **The songbook lacks words that children use,** such as SCHOOL, LITTLE, COOKIE, PLAYED and FLYING.
  An earlier ticket accepted that it refuses some good words.

### What else was tried, and held

- About 1,900 leads in both bands, real and made up, beside a separate model of the rules: whether there's
  a reply, that it counts, the recipe that's revealed, the number of others, the dots, and when the button
  is offered. The big band was called in 81 times, and over 120 evenings were the same after a reload.
- The calls, cards, hints, answers and passes of 91 evenings, beside the same model.
- The ticket's first six cases, and the new button in a window of 320 by 568.
- Reloading and starting over while the big band plays its first lead, double clicks on the buttons that
  change the sheet, and leaving the finale while its WAV file is being made.
- Blank, long and odd words, editing the middle of a word, and nine damaged saves.
- Sixteen awkward big-band leads, with up to 3,192 simplest recipes. The slowest took 2.5 s, and a
  reload with eleven of them took 0.3 s.

Nobody listened to the sound, and no other browser or screen reader was tried.

## 2027-01-09, a second review, of 02c813a

One new bug was found. This looked mostly at the sound, at failures around the page, and at other ways
to see and work it, on the built page in Chromium 156. The Back bug above is still open, and wasn't
tried again.

### Bug: if Mute is pressed in a silence, the next note is still heard

**Input,** in a new tab:

1. Press Strike up the band, and wait five seconds, so that the call has died away.
2. Press Mute, and wait two seconds.
3. Press the card PIN.

**The right answer.** Silence, since Mute is on. README.md says that "Mute lasts as long as its tab",
and test/loudspeaker.py that "muting should silence the band".

**What the page did.** Mute showed as pressed, and the trumpet sounded for about 0.18 s. It peaked at
5,179 of 32,767, where PIN with the sound on peaks at about 14,750. What came after that was silent.

That happened in all of 20 tries, with a first wait of 5 to 45 s, and also when step 3 was Replay, Pass
or a typed letter. Later in an evening it happened in 5 of 12, once with the fanfare's drum roll. It
didn't in four tries with Mute pressed during a tune. Both test/support/ear.js and Chromium's own tab
capture recorded it. To use the first, open a new browser, and call `ear.forget()` just before step 3.

### For the owner to decide

- **The saucer's unchanged word isn't explained.** The big band's lead SHOUT → SOUTH gets "The saucer
  replies AH → AH", or another such word, and its recipe. A player's own unchanged answer is told that the
  recipe leaves it as it was, but this sheet has no such line. That was 2 of 7,861 replies.
- **A stalled connection stalls the saucer.** The first lead fetches a second script. When the server
  held that back for 100 s, the lead waited for 100 s, with its fields locked and no notice. With no
  connection at all, the reply came in the usual 2.4 s.
- **A screen reader may not be told the saucer's reply.** A remark is in a status region, but a reply
  isn't, and the focus goes past it to a button that says only "Lead again". This is from the markup.
- **The dull answer, counted.** In 5,000 big-band evenings, 453 hands had it, and the hint led to it in
  244. None had two other answers that README.md allows on the cards, but 226 had two others that count.
  In 50 more hands, the hint led to the call without another ending, as HATE → FARE for HATED → FARED.

### What else was tried, and held

- **Sound.** All 144 letter notes in a saved WAV were at their pitch and time, with every letter and
  every length of word. Stopping, leaving or starting over while the fanfare was being made left nothing
  playing.
- **Failures.** No connection, no workers, no Web Audio, storage that's blocked or full, and a tab that's
  frozen during a lead. With the processor slowed six times, the longest pause was 0.6 s.
- **Input.** The keyboard alone, a held Enter, double taps on Hint, a phone keyboard's unfinished word,
  invisible characters, and a turn that ends behind the Start over dialog.
- **Looks.** Dark mode, forced colors, phones both ways up, and cards of seven and eight letters.
- **Quick random play,** of about 5,000 moves with 68 reloads. No lamp was lost, and 984 answers got the
  verdict and the remark that a separate model gave them. The ticket's seventh case held too.
- **In a native build of the rules,** 33,400 hands had twelve different cards and a hint whose English
  works. Five thousand seeds drew the same calls as before the last ticket. In the workings of 7,861
  replies, to anagrams and to leads that pass near 23 rude words, no two lines together spelled one.

Nobody listened to the sound, and no other browser, real phone or screen reader was tried.
