# Seven Seconds of Delay

This is a browser game in which you work the bleep button at a small town's radio station. The town bell has
vanished, your friend Tilly is to blame, and five guests in a row can't keep their mouths shut. You read each word
seven seconds before it goes out. Whatever you cover, four listeners fill in with something worse, and then they ring
the host. Each morning's paper sets what was said beside what the town believes. A week takes about a quarter of an
hour, and has five endings. The page synthesizes all of its sound.

## How to start it

You need Stet, whose web pages are experimental, and Node 22.15 or later. Run this, and open http://127.0.0.1:8080.
The game has been tried only in Chromium.

    stet run --watch

## How to play a night

1. Choose "Start your shift", and read the guest's note, which says what mustn't go out. Then choose "Go on air".
2. Click a boxed word to cover it, and click it again to change your mind. You can also tap the red button or Space
   as a word turns yellow, or hold either down.
3. Cover what gives a name away, too. Everyone knows who carries a postbag.
4. Stay within the night's allowance of bleeps, or the town will fear the worst.
5. Press P to pause, and M to mute. You can cover words during a pause, so the game needn't be a race.

### An example

On Monday, Gus the baker tells what he saw. Cover the six circled words, and no others. They are "Tilly",
"wheelbarrow", "Tilly", "postbag", "Tilly" and "wheelbarrow". The next morning says "Gus is safe". The paper's
headline is "VICAR IN ‘SKELETON’ HORROR", and it prints these four lines:

| What was said | What the town believes |
|-|-|
| Then I saw **Tilly** creep out of the tower in the dark. | Then I saw **Otto** creep out of the tower in the dark. |
| So I said, take my **wheelbarrow**, dear, and bring it back clean. | So I said, take my **negligee**, dear, and bring it back clean. |
| You can always tell **Tilly** by the **postbag**. | You can always tell **Desmond** by the **kickback**. |
| And **Tilly**, I need the **wheelbarrow** back by midnight. | And **Crispin**, I need the **skeleton** back by midnight. |

## What's proved, and what's only tested

`stet prove` checks the proofs, and `stet test --scripts` runs the tests, some of which need Chromium.

| Proved | Only tested |
|-|-|
| Listeners never have access to a bleeped word. With other words of the same grammar and length under the bleeps, they hear the same line, think the same and make the same calls. | The host's next question, its timing, and the sounds between parts don't depend on a bleeped word either. |
| Each guess is labeled with its gap's grammar and number of syllables. | The labels are right, and some word fits every gap. |
| Each guess is the fitting word that appeals to its listener most, going by what they already suspected. Only calls and apologies change a suspicion. | The nudges to a word's appeal are the right size, and a call does raise suspicion. |
| The aired transcript differs from the original only in the words you covered. Each word is sent to the radio once, when its seven seconds are up. | The scripts are read rightly, and their words are printed and turned into sound. |
| A secret is called kept just if none of its words was said, phoned in or believed in its gaps. | Each secret lists the right words, and the calls on record are those that the radio played. |
| Six standing rumors ruin a person for the rest of the week. A guest is safe unless they're exposed, over the allowance or ruined. Tilly has owned up just if part of her confession went out. | Each rumor sticks to the right people, the bleeps are counted rightly, and the ending knows whether Tilly was found out. |
| A show has the chosen apology just if it's allowed. By itself, it changes nobody else's rumors, no suspicion of anyone else, and no other gossip. | Desmond's line is taken as an apology to the chosen person, who is also the one in the paper and the save. |
| A listener guesses the same name in every sentence that names and suggests nobody. | The noticeboard's forecast shows that name. |
| The week is saved only after you've said yes to a question, or with more nights than this tab had opened. | The save holds the earlier nights, and a yes loses only those that the question named, whatever other tabs do. |
| No saved night opens without the bleeps in its apology, which is checked on every opening. A day is marked as damaged just when a saved night of the five didn't open. | A sound night does open, with the words that you covered, and the title names the right day. |
| Before each sound, the page either finds the speaker awake or cuts off whatever is waiting to play. | The real speaker's part in that was only measured by hand. |

Everything else is only tested. That includes who rings in, the papers' wording, the controls, the layout, and all
that the page shows and plays. No test says how the voices sound, or sees any color but the yellow of a word.

No proof rules out a panic. Three things are checked as the game runs, and it panics if one fails: that a word fits
each gap, that a secret lists each word that was said for it, and that rumors are withdrawn only from someone who may
have an apology.

## The rules

### The booth

- Words without a box can't be bleeped, and nor can callers.
- Only the word that the button would cover is yellow. The one under the mouse is blue and underlined.
- Throughout a show, paused or not, Space does just what the red button does, whichever control has the focus. Enter
  works the focused control.
- Secrets and giveaways are circled on Monday, and on later nights if you ask. That choice outlasts the week.
- In a slow browser the show slows down too, so that no word slips out unseen.

### Guesses and calls

- A gap's grammar is the covered word's own, so in "glazed the █" listeners know that it was a plural. They can guess
  right.
- A word's appeal is how much the listener suspects its subject, times how scandalous it is. The sentence and recent
  gossip nudge that up. It's nudged down if the word is already in the line, or they've guessed it lately.
- The town believes the version of a line whose teller is most excited by it.
- After each part, the two most worked-up listeners ring in, which raises suspicion of what they bring up. The host
  asks about the first one's obsession, or the second's if he has already followed the first that night. Each guest
  has a subject that makes them blurt, and a spare bleep in the right sentence gets someone else to the phone.
- Gossip lasts all week, and the host opens each show with a recap of the latest call, if there has been one.
  Careless nights may cost you Friday, since not every night need be winnable.

### Secrets and verdicts

- A secret went out if the guest is heard to say it even once. Otherwise it's guessed if a believed version, or any
  call that goes out, has any of its words in any of its gaps. So on Friday, "Gus" gives the helpers away where Tilly
  said "Bess". Otherwise it's kept, whatever listeners have only thought or have put in other gaps.
- The note is stamped as such a call begins. The clipping quotes the call, even if the secret was lost in another way
  too.
- A guest is exposed if any secret wasn't kept. Otherwise they're notorious if you went over the allowance, and
  otherwise ruined if they are when their own show ends. Any other guest is safe, and only they send thanks. No later
  night changes a verdict.

### Ruin and the ending

- A believed rumor stands against everyone that it names, or else against whoever was speaking.
- Anyone with six or more standing when a show ends is ruined for the rest of the week. Monday's briefing warns of
  this, and that night's clipping reports it, once. Listeners still guess the ruined, whose rumors go on mounting, and
  a ruined guest still comes on.
- Saturday's table and the scapegoat go by standing rumors, but "rumors started" counts them all. The table gives each
  person's commonest theme, and a tie goes to the older rumor. It marks the ruined, and every ending names them.
- Tilly has owned up if either "cracked" or "bell" goes out in her confession. If she would be forgiven but anyone is
  ruined, the ending is "Agnes rings, but at a price".

### Apologies

From Tuesday on, the briefing has a parish noticeboard. It shows everyone with rumors standing, worst off first. You
may choose one who isn't ruined, even if they've been chosen before, and nobody is chosen at first. Desmond, the host,
then opens with "Radio Muttering apologizes to Crispin, who is perfectly blameless", and the clipping records it. It
neither loses nor restores a secret, and does three things:

- The rumors standing against that person are withdrawn. One that names someone else too still stands against them.
- Every listener's suspicion of that person, even a pet one, falls to where Tilly's begins. Calls can raise it again,
  but only as far as they raise any other.
- The name stops being gossip until a later call has it as a guess. Desmond's recap may still quote it.

The name and "blameless" are boxed words like any others, and neither is a secret or a giveaway. Covering one counts
against the allowance, and starts a rumor that this apology doesn't withdraw. If you bleep the name, only the first of
the three things happens, even if listeners guess right.

The board forecasts the name that each listener would put in a gap of one, two and three syllables, and marks those
that your choice changes. That holds until the night's first calls, unless another word in their version of the line
names or suggests someone. The board warns that if you bleep the apology's name, they guess as if you'd chosen nobody.

### Saving

- The browser saves each finished night, as its apology and the positions of its bleeps. A saved week is replayed by
  today's rules. A reload during a show starts that night again, with nobody chosen.
- Doing the latest night again, or starting a new week, first asks whether to throw those nights away, with their
  apologies and ruins. In mid-week the title leads back to the latest clipping, where its night can be done again.
- If another tab changes the week, even by just an apology, this one drops any show or question, and goes back to the
  title to offer the saved week.
- Positions count from the end of the apology, so those within it are negative. A night is **damaged** if it has a
  negative position that isn't on a box of an allowed apology. Any other position that's on no box is ignored, and so
  is an apology that's unknown or not allowed.
- Only the nights before a damaged one open, and the title says "Your saved week is damaged from Tuesday on", naming
  that night. Opening the page leaves the save alone. Finishing that night replaces it and any later ones without
  asking. Doing the night before it again warns that the damaged nights will go too.
- A save that can't be read counts as no week, and the next Monday replaces it without asking.

### The window

In any window at least 1024 wide and 540 high, with the browser's default font size anywhere from 16 to 24, these are
all in sight without scrolling: the whole button, every word in the delay, what the town hears, the guest's secrets,
the count of bleeps and all four listeners. The words on the paper grow with that setting, and the rest grows as far as
there's room. Where room is short, lines roll away once they've gone out, and the tape and the faces may be left out.
The noticeboard works by keyboard, and at 360 pixels wide without scrolling sideways.

## Limits

- Secrets, grammar and syllables are marked by hand. Tests compare the labels with the spelling and with a second
  list, but none reads the sentence. So a word that's wrong in both lists gets through, as does one that a new line
  uses in another sense. The scripts can't use a word that's listed in two senses, which today is only "bribe".
- A guess that fits can still be clumsy, as in "returns my books so backwards". A few words, such as "naked", are
  babbled with a beat too few or too many.
- Anything that changes who rings in can bring another question, and a saved night's later bleeps then fall on other
  words or are lost, with no notice. An edit to a script that could do this fails a test. A change to the vocabulary
  or to how listeners think is caught only if it moves the bleeps of a save that's written out in a test. An ignored
  apology can do it too, and so can a save from a tab that's running an older version, which may drop apologies.
- A save can't show that a position has been deleted, or that its apology has been changed to another that's allowed.
- If two tabs save within a few milliseconds of each other, one save can be lost.
- The booth is measured with only the test machine's fonts, and not in every detour.
- A high-contrast theme loses the yellow, the fading of aired words and the meters. The button still names its word.

## Where things are

| In site/src | |
|-|-|
| `rules/` | Words, the delay machine and the censor |
| `town/` | The listeners, their vocabulary and their gossip. Of `rules/` it imports only `heard.stet` |
| `story/` | The five scripts |
| `show/` | A broadcast, its report, the standing rumors, the week, its ending and a saved night. None of these four folders has a var or a view |
| `game.stet`, `saved.stet`, `keys.stet` | The page's state |
| `booth/`, `paper/`, `screens/`, `pictures/` | The views |
| `sound/` | Notes as plain data, and the Web Audio that plays them |

`site/booth_layouts.css` names each arrangement of the booth, and gives its reason. The scripts in `test/` drive the
built site in Chromium, since a page test can't set the default font size or read a color. `slow/every_window.mjs` is
too slow for the gate, so run it after a change to the booth's styles.
