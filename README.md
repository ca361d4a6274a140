# Trading Words With a Saucer

A flying saucer flashes TAP, then TAPE, and waits for the village band to show that it understands.
Every letter is a brass note, and the page synthesizes all of its own sound.

1. **Answer.** The saucer makes six calls. For each, pick two cards that change in the same way,
   such as PIN and PINE, or type any two words from the songbook. You can ask for a hint, or pass.
2. **Lead.** Play any pair of up to eight letters each, real or made up. The saucer works out a
   recipe, replies with words of its own and shows its working. Try LISTEN and SILENT.
3. **Take a bow.** Each exchange that works lights one of twelve lamps, and adds four bars to a
   closing march, which you can save as a WAV file. The evening outlasts a reload of its tab.

It's written in Stet, whose pages are experimental, and it has only been tried in Chromium.

    stet run --watch    # serves it at http://127.0.0.1:8080, with Node 22.15 or later
    stet prove          # proves the claims
    stet test           # runs the tests, some of them in Chromium
    stet release        # writes the site to site/dist

## The rules

- A **recipe** has up to three steps. A step inserts a letter, swaps the places of two letters, or
  reverses the whole word. A place may be counted from either end.
- The **simplest** recipes for a call are those that fit it in the fewest steps. TAP → TAPE has two:
  add E at the end, and add E as the fourth letter.
- An answer **counts** if it's a different pair from the call, both its words are in the songbook,
  and any of those recipes turns its first word exactly into its second. So PLAN → PLANE and
  STEP → STEEP both answer TAP → TAPE.
- The saucer replies only with a pair that counts, and reveals the recipe. If there's none, it says so.
- A lead has to change its word, and a call can light only one lamp.

The brief left some of that open. A swap could have meant replacing a letter, but here it doesn't,
so CAT → COT has no recipe. A word that a recipe leaves as it was, such as NOON when it's reversed,
does count, though the saucer only offers one when it has nothing better. The songbook is a list of
about 5,600 words that was written by hand, so it lacks many good ones.

## What's proved

These hold for every pair and every songbook, in the code in site/src/rules.

- The search finds all of a call's simplest recipes, and nothing else.
- An answer is accepted exactly when it counts.
- The saucer's reply counts, so its words are listed. It has no reply only when no listed pair
  counts, and it says that there's no recipe exactly when there's none of three steps or fewer.
- The recipe that's kept with an exchange is one of the call's simplest, and fits the answer too.
- No recipe takes a letter away.
- An answer that counts adds just its own exchange to the evening and moves on to the next call.
  One that doesn't changes nothing. Passing adds nothing, and there are never more than twelve exchanges.

The proofs share one definition with the code: which letter a place such as "second-last" means.
That's only tested.

## What's only tested

- That the cards for each call hide at least two answers, and that hints lead to one.
- Which leads are refused, and which reply the saucer prefers.
- The English of recipes and messages, and the working that's shown.
- The tunes, and that the fanfare plays every exchange in order.
- The sound's pitch, level and stereo position. These were measured, and nobody has judged it by ear.
- The WAV file, and restoring an evening.
- Everything on the page: its controls, tiles, lamps and score, and that it fits a phone.

## The code

| In site/src | |
|-|-|
| rules/ | Words, recipes, judging, the saucer's reply and the deal. It has no vars or views |
| music/ | Turns words into notes, and exchanges into a march |
| sound/ | Turns notes into samples, and sends them to the loudspeaker or a file |
| game.stet, draft.stet, playback.stet | The page's state |
| scene/, stand/, score.stet | The picture, the controls and the written score |

The page uses Stet's look, icons and dialog. It leaves out toasts, since the reason for a miss
should stay beside the words until they're changed, and the combobox, since suggesting listed words
would give answers away.
