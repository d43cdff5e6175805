# Seven Seconds of Delay

You work the bleep button at Radio Muttering. The town bell has vanished, your friend is to blame,
and five guests in a row can't keep their mouths shut. You read each word seven seconds before it goes
out. Whatever you cover, four listeners fill in with something worse, and then they ring the host.
Each morning's paper sets what was said beside what the town believes. A week takes about a quarter
of an hour, and has four endings. The page synthesizes all of its sound.

It's written in Stet, whose web pages are experimental. It has been tried only in Chromium.

    stet run --watch    # serves it at http://127.0.0.1:8080, with Node 22.15 or later
    stet test           # some of the tests need Chromium
    stet prove

## How to play

- Read the guest's note, which says what mustn't go out.
- Click a boxed word to cover it, and again to change your mind. Or tap the red button or Space as the
  word turns yellow, or hold either down. Words without a box can't be bleeped, and nor can callers.
- Cover what gives a name away, too. Everyone knows who carries a postbag.
- Stay within the night's allowance of bleeps, or the guest becomes notorious anyway.
- After each part, the two most worked-up listeners ring in. The host asks about the first one's
  obsession, or the second's if he has already followed the first that night. Each guest has a subject
  that makes them blurt, and a spare bleep in the right sentence gets someone else to the phone.
- P pauses and M mutes. You can cover words during a pause, so the game needn't be a race.

The town believes the version of a line whose teller is most excited by it. A secret is lost if it goes
out even once, or if that version has the right word in the right gap. The week is saved in the browser
after each night, and a reload in the middle of a show starts that night again.

## The rules that it keeps

**Listeners never have access to a bleeped word.** It's proved that swapping the covered words for any
others of the same grammar and length leaves the aired line exactly the same (`rules/censor.stet`).
That the listeners and the voices are given nothing but aired lines is only tested: two scripts with
different words under the bleeps leave the town in the same state. A listener can still guess right.

**Each guess fits the gap's grammar and syllable count.** It's proved that every listener's version of
a line repeats the words that were heard, and fills each bleep with a word that's labeled with the same
grammar and number of syllables (`town/rumor.stet`, `town/town.stet`). The labels are written by hand.
Tests compare the syllables with a count of the vowels, and check that every word in the scripts has
guesses that fit, and that none could need "an" for "a". Nothing checks the grammar labels themselves.

**Each guess is chosen by that listener's existing suspicions.** It's proved that no fitting word has
more appeal for the listener than their guess, and that with all else equal they never pass over
something that they suspect more (`town/mind.stet`). Appeal is suspicion times scandal, plus a nudge
from the sentence, recent gossip and boredom. That nudge, and how calls spread suspicion, are only tested.

**The aired transcript differs from the original only in the words you covered.** It's proved that the
tape holds the words that it was given, none of them covered; that a click or a tap changes at most one
word, which is still in the delay; that running the tape covers only what goes out while the button is
held (`rules/reel.stet`); and that airing a line bleeps the covered words and changes nothing else
(`rules/censor.stet`). Reading the scripts, collecting each line from the tape and printing it are only
tested.

Everything else is only tested: the calls, the host's questions, the verdicts, the papers, saving, and
all that the page shows and plays. The tests also play whole weeks, to check that every guest can be
protected and that each ending can be reached. No test says how the voices sound.

## Where things are

| In site/src | |
|-|-|
| `rules/` | Words, the delay machine and the censor |
| `town/` | The listeners, their vocabulary and their gossip. Of `rules/` it imports only `heard.stet` |
| `story/` | The five scripts. A save holds positions of words, so editing a script changes saved weeks |
| `show/` | A broadcast, its report and the week. None of these four folders has a var or a view |
| `game.stet`, `saved.stet`, `keys.stet` | The page's state |
| `booth/`, `paper/`, `screens/`, `pictures/` | The views |
| `sound/` | Notes as plain data, and the Web Audio that plays them |

Of Stet's parts it uses the look, icons, dialog, shortcuts and data_table. The clippings' pairs of
quotations aren't a data table, since they're prose with nothing to sort. Space has its own handler,
since shortcuts doesn't report a key's release. Tabs would hide four of the five clippings, and
tooltips or toasts would cover words that the player has seconds to read.
