# Trading Words With a Saucer

This is a word game about spotting how one word turns into another. A flying saucer flashes TAP, then
TAPE, and waits for you to show that you understand, by making the same change to a different word. A
brass band plays every letter as a note, and the page synthesizes all of its own sound.

## Run it

The page is written in Stet, whose pages are experimental. It has only been tried in Chromium.

    stet run --watch     # serves it at http://127.0.0.1:8080, with Node 22.15 or later
    stet prove           # proves the claims
    stet test            # runs the tests, some of them in Chromium
    stet test --scripts  # also listens to and times the built page, with Python 3.10 or later
    stet release         # writes the site to site/dist

## Play an evening

One game is an **evening**, in which you and the saucer trade **pairs** of words, such as TAP → TAPE.

1. Press **Strike up the band**. The saucer plays TAP → TAPE, the first of its six **calls**.
2. Pick the cards PIN and PINE, and press **Play my answer**. The saucer understands, and one of its
   twelve **lamps** lights up. You could also have typed a pair, asked for a hint or passed.
3. Press **Next call**, and then **Skip to leading**. Now you make the calls, and each is a **lead**.
4. Type LISTEN and SILENT, and press **Play it to the saucer**. It **replies** with a pair of its own,
   and shows the **recipe**, which is the steps that make the change.
5. Press **Lead again**, and play SING and SANG. A **remark**, which says why a pair lit no lamp, tells
   you that this one loses a letter. Press **Call in the big band**, and the saucer replies.
6. Press **Play the fanfare**. That's a march with four bars for each **exchange**, which is a pair and
   the answer or reply that lit its lamp. Yours has three, and **Save as WAV** keeps it.

## The rules

### Words and recipes

- The **songbook** is the game's list of words, and a word that's in it is **listed**.
- Spaces around a typed word are ignored, including non-breaking ones. A space inside it is refused.
- The **village band** has three kinds of step. It can insert a letter, swap the places of two letters,
  or reverse the word. A place may be counted from either end.
- The **big band** has two more. A **drop** takes a named letter from a place, and a **replacement** turns
  a named letter in a place into a different one. The place is counted before the step is taken, and if
  it's missing or holds another letter, the recipe can't be followed.
- A call's **simplest** recipes are those that fit it in the fewest of the band's steps. TAP → TAPE has
  two: add E at the end, and add E as the fourth letter.

### Answers and leads

- An answer **counts** if it's a different pair from the call, both its words are listed, and any of the
  simplest recipes turns its first word exactly into its second. So PLAN → PLANE and STEP → STEEP both
  answer TAP → TAPE. A pair that doesn't count is a **miss**.
- A lead may use made-up words, but it has to change its word. No call or lead lights two lamps.
- The saucer replies only with a pair that counts. If there's none, it says so.
- A word that the recipe leaves as it was can count, as BOOK → BOOK does for BOLT → BLOT. The page then
  says that it was left alone, whether it's your answer or the saucer's reply.
- The remark on a miss names only listed words and your own. If no simplest recipe can be followed on a
  big-band answer's first word, it says that the change doesn't work on that word, unless the answer just
  repeats the call, is unlisted or is backward.

### The two bands

- You pick the band on the welcome sheet, which lists the village band first. Starting over goes back
  there. A reload offers the choice again until a call has been answered or passed, with the evening's own
  band picked. Picking the other begins a new evening.
- When a village lead gets no reply because it loses a letter, the remark says that the big band can drop
  and replace letters. That remark alone has a button to **call in the big band**, and the button goes when
  the remark does, as on a reload. It asks nothing, and the big band plays the same lead at once.
- That's the only way that an evening changes its band. Reply or no reply, the big band stays to the end.
  It brings no new calls, and its exchanges follow the earlier ones, which keep their lamps and their
  village recipes. After a reload, the welcome sheet names the big band, but tells of the evening's own
  first call.

### Calls and cards

- The village band's calls are TAP → TAPE, and then five from a short list.
- The big band's are TAPE → TAP, and then five from the whole songbook: a replacement, a drop and three of
  two steps. Each has listed words of three to six letters, and loses a letter. None merely drops a final
  S, and no word is in two of them. A call of two steps goes by way of a listed word, as in a word ladder.
- Every call has a **hand** of twelve cards, which hide at least two answers among tempting misses. The big
  band's misses follow the recipe with one slip: a wrong place or, if those run out, a wrong letter.
- An answer is never dealt if it has a word of the call's, or if both its words end in S.
- The **dull answer** is just the call without its final Ss, as TIMER → TIGER is for TIMERS → TIGERS, and
  MA → PA for MASS → PASS. It counts if it's typed, but it's on the cards only when the call hasn't two
  other answers to deal. In a hand that's dealt to avoid it, two pairs may share a card.

### Showing a recipe

- A recipe comes with its **working**, which takes both pairs through it, with a line for each step. A
  dropped letter is marked, and so is a new one.
- The string between two steps is spelled out only if it's listed, or is one of the exchange's four words.
  Any other is **hidden**, from a screen reader too, since it could spell anything.
- A hidden string has a dot for each letter but those that the line's step acts on. Those are a swap's two,
  a reversal's first and last, an insertion's new one, a drop's on the left, and a replacement's old one
  on the left and new one on the right. A dot is as wide as a letter, and a working with dots explains them.
- Of the simplest recipes that fit both pairs, the page shows the one that hides the fewest strings,
  counting each pair's string between each two steps once. A tie goes to the one that takes the least
  counting along a word, where a drop's or a replacement's place takes as much as an insertion's. That goes
  for a hint, a pass and a reloaded evening too.

### What a tab keeps

- Each tab has its own evening, its own typed words and its own Mute setting. A reload, Back and Forward
  all bring them up as they were last left, and may open on the welcome sheet. The limits have one exception.
- A saved evening is judged afresh when it's opened. One that names no band is a village evening.

### Sound and waiting

- A new tab starts with sound, and Mute lasts through starting over. While it's on, nothing that begins is
  heard, though what was playing takes a moment to fade. Once it's off, whatever begins is at full volume.
- Once the page has opened, a lead, a fanfare or a WAV file waits two seconds at most on the connection.
  If no worker has loaded by then, the page does the work itself, and may stand still for about half a second.

### The keyboard and screen readers

- After an answer that counts, a pass or a reply, the new heading is announced once, and the focus
  goes to the button that carries on. A remark is announced too. If a turn ends behind the Start over
  dialog, that's announced when the dialog closes.
- The button that plays the pair gets the focus when you call in the big band, and when a remark appears
  while nothing has the focus. Otherwise a remark leaves the focus where it is.

## The limits

- A word has up to eight letters, though a string between two steps may have more. An evening has up to
  twelve exchanges.
- A recipe has up to three steps, so BLACK → WHITE gets no reply. Nor does CAT → COT from the village band,
  which can't replace a letter.
- The songbook's 5,700 or so words are written by hand, so it refuses some good ones, such as SHOULD and
  BEFORE.
- A hidden string of one or two letters may show whole. A longer one is on two lines, which together may
  show up to four of its letters, as Y·S and ·A· do.
- An evening lasts as long as its tab. Closing that loses the fanfare, unless it was saved as a WAV.
- If the rules refuse any of a saved evening, all of it is dropped without a notice, and a new one begins.
  So removing a word or changing the saucer's calls can end an evening that's under way. Any change to the
  songbook changes the big band's calls.
- One route brings up an older evening. Go to another site, open the game afresh and play, and then go Back
  past that site, while the browser still holds a page that's tied to the first visit. That's a tab that was
  opened from it, or an earlier page of the same site that isn't the game. Chromium then gives the game an
  old copy of the tab's storage, even after a reload. Forward returns to the newer evening, but playing on
  saves the older one over it. This stands, since the only way round is storage that all tabs share.
- The sound has been measured, and not judged by ear. No real screen reader has been tried.

## What's proved

These hold for every pair, band, songbook and evening. They're about the rules behind the page, and say that
a result is right if one comes, not that it comes or how soon. They take the songbook, each letter's note,
the test of which answers may be dealt, and the limits of three steps, eight letters and twelve lamps as given.

- **Recipes.** Each step does just what it says, and none of the village band's takes a letter away. The
  search finds all of a call's simplest recipes, and nothing else.
- **Answers.** An answer is accepted exactly when it counts. If it's refused as a repeat of the call, for an
  unlisted word or as a different change, that reason is true. One that counts adds just its own exchange and
  moves on to the next call that was dealt. A miss changes nothing, and a pass adds nothing.
- **Leads.** A lead is allowed exactly when the calls are over, a lamp is dark, it changes its word and it
  hasn't lit a lamp already. The reason for refusing one is true. No call is in two exchanges, and
  there are never more than twelve.
- **Replies.** A reply counts, and leaves a word as it was only when no real change counts. The saucer has no
  reply only when no pair counts, and finds no recipe exactly when there's none.
- **Workings.** An exchange's recipe is a simplest one that fits both pairs, and none of the others hides
  fewer strings. Its working takes the steps in order, and shows just the letters that the rules above allow.
- **The big band's calls.** Its draw gives six calls as the rules above describe, though the word ladder isn't
  proved. Those after the first get twelve cards. An unchanged word never answers a call that loses a letter.
- **Cards.** After the first call, a hint leads to two different cards that count, and a full hand hides a
  second answer. A full hand has the dull answer only if leaving out either of its words would leave fewer
  than two answers to deal.
- **Bands.** A lead is found to need the big band exactly when it's a village lead that loses a letter.
  Calling it in changes no exchange and brings no calls, and answering, passing and leading never change the
  band. Each recipe has only the steps of the band that was playing.
- **Saves.** An evening that's read back has the same band, calls waiting, exchanges and recipes, unless the
  songbook or the rules have changed. Whatever was saved, every answer in a restored evening counts.
- **Music.** A pair's tune has a note for each letter, in order, on its side's instrument, with a bar for each
  word. The fanfare has each exchange once, in order, with its call first, and spells nothing else. A WAV
  file has each sample once, in order.

Four rules are checked each time instead, and a bug that broke one would be reported as an error. A lead is
judged by the band that's playing, the big band joins only a village evening with no calls left, a word fits
in its bar, and a working's recipe can be followed on its words.

## What's only tested

- **The page** is only tested, including its controls, focus, announcements and layout, down to a window of
  320 by 256. So is that it gives the rules the right words and band, shows their results and saves them.
  Whole evenings, with reloads, are compared with a plain model, and a test plays the evening above.
- **The wording** of remarks, hints and recipes is only tested, as is any more that a remark says than its
  reason. A reader that shares no code with the rules follows the English of every step.
- **Some choices** are only tested: ties between recipes, the letters that a working marks, the misses that
  are dealt, and the saucer's other preferences among replies.
- **The rest of the deal** is only tested. That covers the first call's hand, the size of the village band's
  hands, that no card is dealt twice, and that a big-band evening gets its draw, with 500 or more different
  calls in 200 evenings. Digests pin what a seed deals, since saved evenings depend on it, and the village
  band's recipes and replies.
- **The sound** is measured for pitch, level, stereo position and the accompaniment's chords and length, and
  a WAV file for its header and rounding.
- **The built page** is driven by the scripts in test/, which record its sound, press Mute, Back and Forward,
  and time the hardest known leads and a stalled connection.

## The code

In site/src, rules/ has the rules and their proofs, with the calls and cards in rules/deal/. music/ turns
words into notes, and sound/ turns notes into samples. game.stet plays a turn, while tonight.stet, draft.stet
and playback.stet keep the evening, the typed words and Mute. scene/ draws the picture, and stand/ the controls.

The page uses Stet's look, icons and dialog. It leaves out toasts, since a remark should stay beside the words
until they're changed, and the combobox, since suggesting listed words would give answers away.
