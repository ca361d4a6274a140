# Trading Words With a Saucer

A flying saucer flashes TAP, then TAPE, and waits for the village band to show that it understands.
Every letter is a brass note, and the page synthesizes all of its own sound. Or pick the big band,
which can also drop and replace letters, and gets different calls each evening.

1. **Answer.** The saucer makes six calls. For each, pick two cards that change in the same way,
   such as PIN and PINE, or type any two words from the songbook. You can ask for a hint, or pass.
2. **Lead.** Play any pair of up to eight letters each, real or made up. The saucer works out a
   recipe, replies with words of its own and shows its working. Try LISTEN and SILENT. Or try SING
   and SANG, and call in the big band.
3. **Take a bow.** Each exchange that works lights one of twelve lamps, and adds four bars to a
   closing march, which you can save as a WAV file. The evening, and any words in the fields,
   outlast a reload of the tab, and its Back and Forward buttons.

It's written in Stet, whose pages are experimental, and it has only been tried in Chromium.

    stet run --watch     # serves it at http://127.0.0.1:8080, with Node 22.15 or later
    stet prove           # proves the claims
    stet test            # runs the tests, some of them in Chromium
    stet test --scripts  # also listens to and times the built page, with Python 3.10 or later
    stet release         # writes the site to site/dist

## The rules

- An evening is played by the **village band** or the **big band**, and a reload doesn't change which. One
  that was saved before there was a choice is a village evening.
- The band is picked on the welcome sheet, where the village band comes first. Starting over goes back
  to that sheet. A reload before any call is answered or passed offers the choice again, with the
  evening's own band picked, and picking the other begins a new evening.
- When a village lead gets no reply because it loses a letter, that remark, and no other, has a button
  to **call in the big band**. The button goes when the remark does, as on a reload. Pressing it asks
  nothing, and the big band plays the same pair as a lead. Reply or no reply, it stays for the rest of
  the evening. That's the only way that an evening changes its band, and it never changes back.
- Calling in the big band brings no new calls. The exchanges so far keep their lamps, their order and
  their village recipes, through reloads too, and later ones follow them, up to twelve in all. After a
  reload, the welcome sheet names the big band, and still tells of the evening's own first call.
- A **recipe** has up to three steps. A step inserts a letter, swaps the places of two letters, or
  reverses the whole word. A place may be counted from either end.
- The big band has two more steps. A **drop** takes a named letter from a place, and a **replacement**
  turns a named letter in a place into a different one. The place is counted before the step is taken.
  If it's missing, or holds another letter, the recipe can't be followed.
- The **simplest** recipes for a call are those that fit it in the fewest of the band's own steps.
  TAP → TAPE has two: add E at the end, and add E as the fourth letter. EARTH → HEART takes the village
  band three steps and the big band two, so it has different answers in each.
- An answer **counts** if it's a different pair from the call, both its words are in the songbook,
  and any of those recipes turns its first word exactly into its second. So PLAN → PLANE and
  STEP → STEEP both answer TAP → TAPE. A word that's left as it was counts too, so BOOK → BOOK answers
  BOLT → BLOT, and the sheet says that the recipe left it alone.
- The saucer replies only with a pair that counts, and reveals the recipe. If there's none, it says so.
  If that's because a village lead loses a letter, it adds that the big band can drop and replace them.
  A reply that leaves its word as it was, such as AH → AH, gets the same line that a player's answer does.
- The big band's **calls** are TAPE → TAP, and then five from the whole songbook: a replacement, a drop
  and three of two steps. Each has listed words of three to six letters, and loses a letter. None merely
  drops a final S, and no word is in two of them. A call of two steps is found by way of a listed word,
  as in a word ladder.
- Every call has twelve **cards**, which hide at least two answers among tempting misses. The big
  band's misses follow the recipe with one slip: a wrong place or, if those run out, a wrong letter.
- An answer that's **just the call without its final Ss**, such as TIMER → TIGER for TIMERS → TIGERS or
  MA → PA for MASS → PASS, is on the cards only when the call hasn't two other answers to deal. Typed,
  it counts. An answer is never dealt if it has a word of the call's, or if both its words end in S.
  In a hand that's dealt again to leave such a pair out, two pairs may share a card.
- A recipe's **working** spells out a string between two steps only if it's in the songbook, or is one
  of the exchange's own four words. Any other is **hidden**, from a screen reader too. It has a dot for
  each letter but those that the line's step acts on: a swap's two, a reversal's first and last, an
  insertion's new one, a drop's on the left, or a replacement's old one on the left and new one on the
  right. So a string of only one or two letters may show whole. A dot is as wide as a letter, and a card
  with dots says what they stand for. A dropped letter is marked, and so is a new one.
- Of the simplest recipes that fit both pairs, the one that's **revealed** hides the fewest strings,
  counting each pair's string between each two steps once. A tie goes to the one that takes the least
  counting along a word, where a drop's or a replacement's place takes as much as an insertion's. That
  goes for a hint, a pass and a reloaded evening too.
- Spaces before and after a word are ignored, including non-breaking ones. One inside it is refused.
- A lead has to change its word, and a call can light only one lamp.
- The reason for a miss names only listed words and the player's own. If no simplest recipe can be
  followed on a big-band answer's first word, it says that the change doesn't work on that word, unless
  the answer is an echo, is unlisted or is backward.
- If nothing has the focus when a remark appears, the button that plays the pair gets it. Otherwise
  the focus stays where it is. Calling in the big band gives the focus to that button too.
- After an answer that counts, a pass or a reply, the sheet's heading is announced to a screen reader, once,
  and the focus goes to the button that carries on. A remark is announced too. If a turn ends behind the
  Start over dialog, that's announced when the dialog closes.
- Mute lasts as long as its tab, through reloads and starting over. A new tab starts with sound.
- While Mute is on, nothing that begins is heard, though what was already playing takes a moment to fade.
  Once it's off, whatever begins is at its full volume from the start.
- Back and Forward bring up the tab's evening, Mute and typed words as they were last left, and may open
  on the welcome sheet, as a reload does. Other tabs keep their own. The limits have one exception.
- Once the page has opened, a lead, a fanfare or a WAV file waits two seconds at most on the connection.
  They're made in a worker, which has to fetch its script. If none is ready by then, the page does the
  work itself, and may stand still for about half a second.
- A saved evening is judged afresh on a reload, and is dropped whole if any of it is refused. So
  removing a word or changing the saucer's calls can end an evening that's under way. Any change to the
  songbook changes the big band's calls.

## The limits

- A word has up to eight letters, though a string between two steps may have more. A recipe has up to
  three steps, so BLACK → WHITE gets no reply. Nor does CAT → COT from the village band, which has no
  step that replaces a letter.
- An evening lasts as long as its tab. Closing that loses the fanfare, unless it was saved as a WAV.
- One route can still bring back an older evening: go to another site, open the game afresh and play, and
  then go Back past that site, while the browser still holds a page that's tied to the first visit. That's
  a tab that was opened from it, or an earlier page of the same site that isn't the game. Chromium then
  gives the game an old copy of the tab's storage, even after a reload. Forward returns to the newer
  evening, but playing on saves the older one over it. The way round would be storage that all tabs share,
  which would outlast the tab, and mix up the evenings of a tab and its duplicate.
- The songbook's 5,700 or so words are written by hand, so it refuses some good ones, such as SHOULD
  and BEFORE.
- The sound has been measured, and not judged by ear. No real screen reader has been tried.

## What's proved

These hold for every pair, band, songbook and evening. They all have the same gaps:

- They're about the rules behind the page. That the page gives the rules the right words and band, shows
  their answers and saves the evening is only tested. So is the wording of every remark, hint and recipe.
- They say that an answer is right if one comes, and not that it comes or how soon.
- They take the songbook as given, and take the limits of three steps, eight letters and twelve lamps
  from the code.

**Recipes and answers**

- A step does just what it says: a new letter lands in the place that's named, counting from either
  end, a swap trades its two places, and a reversal reverses. A drop or a replacement can be taken
  exactly when its place holds the letter that it names, and acts on that letter alone.
- No recipe of the village band's takes a letter away.
- The search finds all of a call's simplest recipes among its band's steps, and nothing else.
- An answer is accepted exactly when it counts. If it's refused as an echo, for an unlisted word or
  as a different change, that reason is true. Anything more that the remark says, such as that the
  answer is backward, is only tested.
- The saucer's reply counts, so its words are listed. It has no reply only when no listed pair
  counts, and it says that there's no recipe exactly when there's none of three steps or fewer.
  It leaves a word as it was only when no real change counts.
- The recipe that's kept with an exchange is one of the call's simplest, and fits the answer too.
  No other such recipe hides fewer strings. That a tie goes to the one with the least counting is only
  tested.
- A working takes each of the recipe's steps in order, and ends where the recipe does. A line spells
  out each string that's listed or is one of the exchange's four words. Of any other, it shows just
  the letters that its step acts on, in their places, and never more than two. But a hidden string is on
  two lines, which together may show up to four of its letters, as Y·S and ·A· do.

**The cards**

- The pair that a hint leads to is two different cards, and it counts. A hand of twelve cards hides a
  second answer too. For the two opening calls, all of this is only tested.
- A hand of twelve cards has the call without its final Ss as an answer only as a last resort: leaving
  out either of those two words would leave fewer than two answers to deal. Which answers are fit to deal
  is taken from the code.
- That no card is dealt twice, and that the village band's calls and the big band's first get twelve
  cards, are only tested.

**The big band's calls**

- There are six, beginning with the band's opening call, and no word is in two of them.
- The other five are a replacement, a drop and three of two steps. Each has listed words of three to
  six letters, loses a letter, doesn't merely drop a final S, and gets twelve cards.
- An unchanged word never answers a call that loses a letter.
- That a big-band evening is given these calls, and that the songbook has enough of them, are only tested.

**The evening**

- Each recipe has only the steps of the band that was playing at the time. So a village evening has only
  the village band's steps until the big band is called in.
- Answering, passing and leading never change the band. Calling in the big band leaves every exchange
  as it was, and brings no new calls. That only the button calls it in is only tested.
- A lead is found to need the big band exactly when it's a village lead that loses a letter.
- An answer that counts adds just its own exchange to the evening and moves on to the next call.
  One that doesn't changes nothing. Passing adds nothing, and there are never more than twelve exchanges.
- No call is in two exchanges, and the saucer makes its calls in the order that they were dealt.
- A lead is allowed exactly when the saucer has no calls left, there's room for another exchange,
  it changes its word, and no exchange has that call. The reason for refusing one is true.
- An evening that's saved and read back has the same band, calls waiting, exchanges and recipes, even if
  the big band was called in partway. That holds as long as the songbook and the rules haven't changed.
- Whatever has been saved, every answer in a restored evening counts.

**The music**

- A pair's tune has one note for each letter, in order, on its side's instrument, with a bar for
  each word. The scale, and which letter has which note, are taken from the code.
- The fanfare has each exchange once, in order, in four bars of its own: the leader's call, and then
  the other side's answer. No other note in it stands for a letter. Turning notes into sound is only tested.
- A WAV file has each left and right sample once, in order. Its header, and the rounding of a sample
  to 16 bits, are only tested.

**Checked each time, as the page runs**

Only a bug could break one of these, and the page would then stop what it's doing and report an error.

- A lead that lights a lamp was judged by the band that's playing.
- The big band is called in only in a village evening, once the saucer has no calls left.
- A word that's played fits in its bar, and a working's recipe can be followed on its words.

## What's only tested

- The English of recipes. A reader that shares no code with the rules follows the English of every
  step that nine letters allow, and of some recipe cards and hints on the page.
- That the reason for a miss names no unlisted word of its own making.
- That the page shows no more than two letters of a hidden string in one place, for leads that are
  drawn at random, and that a card explains its dots just when it has some.
- The other messages, which letters the working marks, and the rest of the saucer's preferences.
- Which misses are dealt.
- That two hundred big-band evenings bring at least 500 different calls.
- That a seed draws the big-band calls that it always did, which a saved evening depends on. draw.tests
  compares a sample with a digest.
- That the village band's calls, cards, recipes and replies are what they were before the big band
  came. village.tests compares a sample of them with digests from that version.
- That the page plays the right side's words at each turn, and that the fanfare that it plays and
  saves has the evening's exchanges. Whole evenings, with reloads, are compared with a plain model.
- That sound comes out. test/loudspeaker.py records what the built page sends to Chromium's sound
  card, and checks its pitch and side, Stop, Mute through a reload, and that the longest fanfare begins
  just as its file does.
- That Mute silences all that begins, and that turning it off brings back all of a note. test/mute.py and
  test/mute_at_random.py press it in notes, in silences and while the sound is suspended.
- The accompaniment's length and chords, and the sound's pitch, level and stereo position.
- That the saucer doesn't keep the player waiting. test/thinking.py times each band's hardest known
  leads, and a reload. test/stalled.py times leads, fanfares and files while the server doesn't answer.
- Everything on the page: its controls, tiles, lamps and score, picking a band, calling in the big
  band, and that typed words last until their turn ends. So is its layout, in windows down to 320 by
  256, the width of a dot, that a sheet opens at its heading, and where the focus is after a lead that
  gets no reply.
- That each ending of a turn is put in a status region, once.
- Back and Forward, on the built page. test/back_button.py takes set routes, test/wandering.py takes
  random ones, and test/kept_pages.py has the browser wake an old page that it was asked to drop.
- That an evening in the first version's format still opens, as a village evening.

## The code

| In site/src | |
|-|-|
| rules/ | Words, the bands, recipes and their working, judging, the saucer's reply and the deal. It has no vars or views |
| music/ | Turns words into notes, and exchanges into a march |
| sound/ | Turns notes into samples, and sends them to the loudspeaker or a file |
| game.stet, draft.stet, playback.stet | The page's state |
| background.stet | Runs long work in a worker, or without one if that's slow to come |
| old_pages.stet | Has the browser drop the old pages that it keeps for Back |
| scene/, stand/, score.stet | The picture, the controls and the written score |

The page uses Stet's look, icons and dialog. It leaves out toasts, since the reason for a miss
should stay beside the words until they're changed, and the combobox, since suggesting listed words
would give answers away.
