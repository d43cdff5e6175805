# Seven Seconds of Delay

You work the bleep button at Radio Muttering. The town bell has vanished, your friend is to blame,
and five guests in a row can't keep their mouths shut. You read each word seven seconds before it goes
out. Whatever you cover, four listeners fill in with something worse, and then they ring the host.
Each morning's paper sets what was said beside what the town believes. A week takes about a quarter
of an hour, and has five endings. The page synthesizes all of its sound.

It's written in Stet, whose web pages are experimental. It has been tried only in Chromium.

    stet run --watch       # serves it at http://127.0.0.1:8080, with Node 22.15 or later
    stet test --scripts    # some of the tests need Chromium
    stet prove

## How to play

- Read the guest's note, which says what mustn't go out.
- Click a boxed word to cover it, and again to change your mind. Or tap the red button or Space as the
  word turns yellow, or hold either down. Only the word that the button would cover is yellow, and the one under
  the mouse is blue and underlined. Words without a box can't be bleeped, and nor can callers.
- Cover what gives a name away, too. Everyone knows who carries a postbag.
- Stay within the night's allowance of bleeps, or the guest becomes notorious anyway.
- After each part, the two most worked-up listeners ring in. The host asks about the first one's
  obsession, or the second's if he has already followed the first that night. Each guest has a subject
  that makes them blurt, and a spare bleep in the right sentence gets someone else to the phone.
- P pauses and M mutes. You can cover words during a pause, so the game needn't be a race.
- Throughout a show, paused or not, Space does just what the red button does, whichever control has the focus.
  Enter works the focused control.

The town believes the version of a line whose teller is most excited by it. A secret went out if the
guest is heard to say it even once. Otherwise it's guessed if that version, or any call that goes out, has
any of the secret's words in any of its gaps. So on Friday, "Gus" gives the helpers away where Tilly said "Bess".
The note is stamped as such a call begins, and the night's clipping quotes it, even if the secret was lost in
another way too. A right guess that's neither aired nor believed loses nothing, and nor does a secret's word in
a gap that isn't that secret's.

Not every night need be winnable. Gossip lasts all week, so careless nights may cost the player Friday.

Tilly has owned up if either "cracked" or "bell" goes out in her confession. Only covering both stops her.

### Ruin

A believed rumor stands against everyone that it names, or else against whoever was speaking, until they get
an apology. Anyone with six or more standing when a show ends is ruined for the rest of the week. Monday's
briefing warns of this, and that night's clipping reports it, once. Listeners still guess the ruined, whose
rumors go on mounting, and a ruined guest still comes on.

A guest who would be safe, but is ruined by the end of their own show, is called ruined instead, sends no
thanks and doesn't count as safe. "Exposed" and "notorious" outrank that, and a later ruin changes no earlier
verdict.

Saturday's table and the scapegoat go by standing rumors, but "rumors started" counts them all. The table
marks the ruined, and every ending names them. If Tilly would be forgiven but anyone is ruined, the ending is
"Agnes rings, but at a price".

### Apologies

From Tuesday on, the briefing has a parish noticeboard. It shows everyone with rumors standing, worst off
first, and you may choose one who isn't ruined, even if they've been chosen on an earlier night. Nobody is
chosen at first. Desmond opens the show with "Radio Muttering apologizes to Crispin, who is perfectly
blameless", and the clipping records it. It neither loses nor restores a secret, and does three things:

- The rumors standing against that person are withdrawn. One that names someone else too still stands
  against them.
- Every listener's suspicion of that person, even a pet one, falls to where Tilly's begins. Calls can raise
  it again, but only as far as they raise any other.
- The name stops being gossip until a later call has it as a guess. Desmond's recap still quotes the last
  call, even if its word is that name.

The name and "blameless" are boxed words like any others, and count against the allowance if they're covered.
Neither is a secret or a giveaway. Listeners guess at the gaps, and may ring in about them. The believed version
is a new rumor, which that night's apology doesn't withdraw.

If the name is bleeped, the rumors are still withdrawn, and the clipping still says whose. But listeners can't
tell who was meant, so their suspicions and gossip stay as they were, even if they guess right. Bleeping only
"blameless" stops none of the three.

The board forecasts the name that each listener would put in a gap of one, two and three syllables, and marks
those that your choice changes. That holds until the night's first calls, unless another word in the
listener's version of the line names or suggests someone. The board warns that if you bleep the apology's name,
they guess as if you'd chosen nobody.

### Saving

The week is saved in the browser after each night, with that night's apology and any bleeps in it. A reload in the
middle of a show starts that night again, with nobody chosen. Doing the latest night again, or starting a new
week, first asks whether to throw those nights away, and their apologies and ruins go with them. If another tab
changes the week, even by just an apology, this one drops any show or question that's under way, and goes back
to the title to offer the saved week. In mid-week the title also leads back to the latest clipping, from which that
night can be done again.

A saved week is judged by today's rules, and one from before there were apologies has none. The saved positions of
the bleeps count from the end of the apology, and those within it are negative. A saved apology that isn't allowed,
or is to nobody in the town, counts as none if it has no bleep in it. That doesn't shift the night's bleeps, though
it may change who rings in.

A night is damaged if it has a bleep in an apology that's missing, unknown or not allowed, or a negative position
that falls on neither of the apology's boxes. Only the nights before it open, and the title says "Your saved week is
damaged from Tuesday on", naming that night. Opening the page leaves the save alone. Finishing that night replaces it
and any later ones, without a further question, and the notice goes. Doing the night before it again warns that the
damaged nights will go too.

### The window

In any window at least 1024 wide and 540 high, with the browser's default font size anywhere from 16 to 24, the whole
button, every word in the delay, what the town hears, the guest's secrets, the count of bleeps and all four listeners
are in sight without scrolling. The words on the paper grow with that setting, and the rest grows as far as there's
room. Where larger type leaves too little, lines roll away once they've gone out, and the pictures of the tape and the
faces may be left out. So is the tape in a window that's both short and narrow. The noticeboard works by keyboard,
and at 360 pixels wide without scrolling sideways.

A high-contrast theme loses the yellow, the fading of aired words and the meters. The button still names its word.

## The rules that it keeps

Each rule below says which part of it is proved, and which is only tested. No proof rules out a panic, or
says what the page draws or that the player's clicks and keys reach the show. Page tests check those.
A "drawn" week or night is one that a test plays at random. REVIEWS.md has what reviews have found.

### Listeners never have access to a bleeped word

A listener can still guess right.

- **Proved.** Put other words of the same grammar and length under the bleeps, and just the same line goes
  out (`rules/censor.stet`), at the same pace (`rules/reel.stet`). The listeners have the same thoughts, the
  same calls go out at the same times, and the host follows the same caller (`show/secrecy.stet`). During a
  show, the town changes only by hearing lines as they aired, and by ringing in (`show/broadcast.stet`). That
  goes for an apology too, which listeners take to be for someone only if they hear the name
  (`town/town.stet`).
- **Only tested.** The wording of the host's next question, when he starts to ask it, and the ring or tune
  between parts. `show/twins.tests` makes the same moves in two drawn weeks that differ only under the bleeps,
  an apology's name included. After every move it compares the town, its thoughts, the calls, what the radio
  plays and when.

### Each guess fits the gap's grammar and syllable count

A gap's grammar is the covered word's own label. So in "glazed the █" listeners know that it was a plural.

- **Proved.** Every listener's version of a line repeats the words that were heard, and fills each bleep
  with a word that's labeled with the same grammar and number of syllables (`town/rumor.stet`,
  `town/town.stet`). That holds of thoughts in mid-line, and of the versions that a show keeps for the
  paper (`show/broadcast.stet`).
- **Checked on every guess.** If no word fits a gap, the page panics. A test finds guesses that fit for
  every word in the scripts.
- **Only tested.** That the labels are right, since they're written by hand. Tests compare the syllables with a
  count of the vowels and the grammar with the word's ending, and check that no guess could need "an" for "a".
  Every noun, place, plain verb and adjective in the scripts and the vocabulary has to agree with a
  second list, in `story/dictionary.tests`.
- **Limits.** That list is written by hand too, and no test reads the sentence. So a new word that's
  wrong in both places gets through, as does a listed word that a new line uses in another sense under
  its old label. The scripts can't use a word that's listed in two senses, which today is only "bribe".
  A guess that fits can still be clumsy, as in "returns my books so backwards". The voices go by the count
  of vowels, so a few words, such as "naked", are babbled with a beat too few or too many.

### Each guess is chosen by that listener's existing suspicions

A word's appeal is how much the listener suspects its subject, times how scandalous it is. The sentence and
recent gossip nudge that up, and it's nudged down if the word is already in the line or they're bored of it.

- **Proved.** Each of the four listeners guesses the fitting word that appeals to them most, going by what they
  suspected before that line (`town/rumor.stet`, `town/town.stet`). With all else equal, that's the one they
  suspect more. Unless the sentence or the gossip suggests their guess, it has the most suspicion times scandal
  of any fitting word that isn't in the line and that they haven't guessed lately (`town/mind.stet`).
  Guessing changes no suspicion. Calls lower none, and raise only those that a caller brought up. Each night
  starts with the town as the last one left it (`show/season.stet`).
- **Only tested.** The size of each nudge, which words suggest a topic, which guesses count as recent and
  which calls as gossip, whom a call names, and that a call does raise suspicion.

### The aired transcript differs from the original only in the words you covered

- **Proved.** Each part of a show starts with nothing covered. A click or a tap changes at most one word, which
  is boxed and still in the delay. Holding the button covers just the boxed words that go out meanwhile
  (`rules/reel.stet`). Airing a line bleeps the covered words and changes nothing else (`rules/censor.stet`).
  Each word is sent to the radio once, when its seven seconds are up. The show keeps every finished line as it
  went out, and never changes it afterward (`show/broadcast.stet`).
- **Only tested.** Reading the scripts, choosing a part's lines, printing them, and turning words into
  sound. Tests air every line of every script, check that drawn nights leave out no answer, and compare
  a whole week's clippings with what the radio played.

### The paper never calls a secret kept if any of its words was said, phoned in or believed in any of its places

- **Proved.** A secret went out if any of its words wasn't covered. Otherwise it's guessed if the town's belief,
  or a call on the night's record, fills one of its gaps with the covered word or another that's listed for that
  secret. If not, it's kept. The guest is exposed when some secret wasn't kept, and only then. For each guessed
  secret, the paper has a belief or a call that shows it (`show/report.stet`). The ending has Tilly own up when a
  word of her confession went out, and only then (`show/season.stet`).
- **Only tested.** That each secret's list has just the words that the script marks for it, that the calls on record
  are the ones that the radio played, that no other call is quoted, Saturday's tally, and whether the ending has
  Tilly found out. `show/report.tests` judges 300 drawn weeks from the scripts and the callers' words as they were
  played.
- **Limits.** Which words are secrets is marked by hand.

### Six standing rumors ruin a person, for the rest of the week

- **Proved.** A night first withdraws the rumors of whoever had its apology, and then adds one to a person for
  each belief that sticks to them. It ruins exactly those who had fewer than six before it, and have six or more
  after. A guest is safe unless they're exposed, over the allowance or ruined when their show ends
  (`show/report.stet`). A later night changes no earlier night's record, and ends no ruin. The ending is never
  "forgiven" with anyone ruined, or "at a price" without (`show/season.stet`). The board and Saturday's table
  are given everyone with rumors standing and nobody else, with their counts, worst off first
  (`show/standings.stet`).
- **Only tested.** That each bleeped line leaves one belief, whom it sticks to, the count of bleeps, each person's
  commonest theme, the scapegoat, and the endings' words. `show/standings.tests` compares 150 drawn weeks with a
  plain ledger.

### An apology changes nothing about anyone else

That's the apology itself. Listeners then guess other names, and a bleep in its line starts a rumor like any
other, so it can still lead to someone else's ruin.

- **Proved.** A show starts with the chosen apology if that person has from one to five rumors standing, and
  otherwise with none (`show/season.stet`). Withdrawing their rumors changes nobody else's count
  (`show/standings.stet`). The town takes a line as an apology when it hears both "apologizes" and a name in it,
  and only then. Each listener's suspicion of that person falls to 1, and the name is out of the gossip until a
  call has it as a guess. No other suspicion, gossip, call or recent guess changes (`town/town.stet`).
- **Checked on every withdrawal.** If its person is ruined or has no rumors, the page panics.
- **Only tested.** Desmond's line, that the rest of the opening is as it would have been, and that the same
  apology reaches the paper and the save. For all twelve people, with each box covered or not, a test checks that
  the line is taken as an apology to that person alone, unless the name is bleeped. Another checks that no other
  line has "apologizes".
- **Measured by hand.** 300 drawn weeks with no apologies played just as they did before the game had any. 300
  with nothing covered in their apologies had the same guesses, calls, rumors, endings and saved bleeps as before
  those could be bleeped.

### The forecast is never wrong

- **Proved.** A listener guesses the same name in every sentence that names and suggests nobody, whatever they've
  guessed lately (`town/mind.stet`). Hearing a line changes neither suspicions nor gossip, unless it's taken as an
  apology (`town/town.stet`, `show/broadcast.stet`).
- **Only tested.** That the board shows that name. `show/apologies.tests` compares the forecast with every such
  guess before the first calls of 300 drawn nights, in mid-line too. Where the apology's name was bleeped, it uses
  the forecast for no apology. Page tests read the board back.

### No saved night is thrown away unless the player agreed to lose that very night

- **Proved.** The page saves a week only if the player has said yes to a question, or the week has more nights
  than this tab had opened (`app.stet`).
- **Only tested.** That what's written holds the earlier nights, that the question names the right night, that a
  yes loses no other, and that it loses none if another tab has changed the week. Tests have another tab save
  drawn weeks between any two steps, even between a question and its answer, and with or without this tab
  being told.
- **Limits.** A browser has no lock on its storage, so if two tabs save within a few milliseconds of each
  other, one save can be lost. A save that can't be read counts as no week, and the next Monday replaces it
  without asking. Finishing a damaged night replaces it and any later ones, with no warning but the title's notice.

### The page never shows a saved night without the bleeps in its apology

- **Checked on every opening.** Each night is replayed, and opens only if every bleep that was saved in its apology
  went out as one. It's proved that no night opens otherwise (`show/season.stet`).
- **Only tested.** That a sound night does open, that the nights before a damaged one are as they were played, and
  that the title names the right night. `show/saves.tests` loses each bleeped apology of drawn weeks in turn.
- **Limits.** A save can't show that a position has been deleted, or that its apology has been changed to another
  that's allowed.

### A saved week covers the words that the player covered

A save holds the positions of the bleeps. So anything that changes who rings in can bring another question from
the host, and the later bleeps then fall on other words or are lost.

- **Only tested.** `show/outline.txt` has every line that can air, with its number of words, its boxed
  words, and the words that the town reacts to, since they decide who rings in. An edit that changes any
  of those fails a test. Saves that are written out in `show/saves.tests` have a bleep in each of the
  twenty detours, and in each of the apology's boxes.
- **Limits.** Three other things can change who rings in:
  - A change to the vocabulary or to how listeners think. That's caught only if it moves the bleeps in a save
    that's written out in a test.
  - A saved apology with no bleep in it that has to be ignored. That night opens with no notice.
  - A tab that's still running an older version. If it saves, it may drop the apologies or the bleeps in them, and
    the rest of that night's bleeps may go too.

### During a show, paused or not, Space and the red button cover the same words

- **Only tested.** `booth/booth.tests` plays the same drawn steps once with each, with pauses and moves of the focus,
  and compares the booth after every step.

### Sounds don't pile up while the browser has them suspended

- **Proved.** Before each sound, the page either finds that the speaker is awake, or cuts off whatever is waiting
  to play (`game.stet`, `app.stet`).
- **Measured by hand.** That the real speaker knows when it's suspended, and that cutting it off silences it.

### Everything else is only tested

That's who rings in, the host's questions, the papers' wording, and all that the page shows and plays.

- Drawn weeks are played live, with apologies, taps, holds, clicks and changes of mind. After each night, the
  save has to list just the bleeps that the radio played, and rebuild the week exactly.
- Other weeks check that careful play from Monday on protects every guest, and that each ending can be
  reached.
- The bleep button has to be down just while Space, the mouse or a finger holds it, in drawn orders.
- The booth is measured every three seconds of all five nights, at 1024 by 540 and in other tight and drawn
  windows. That doesn't take every detour, and uses only the fonts that the test's machine has.
- With an apology, the booth is measured on each of the four nights, as the first part's last word is printed.
- With default font sizes from 16 to 24, the scripts in `test/` measure every frame of 23 shows, and the one in `slow/`
  over 400.
- The noticeboard is measured at four widths from 360 to 1280 pixels, with each person chosen in turn.
- Saturday's table is measured at four widths from 320 to 1280 pixels, and no word may be cut off.
- `test/yellow.mjs` checks which words are yellow, after drawn moves of the mouse and the focus.
- No test says how the voices sound, or sees any other color, such as that of the row under the pointer.

## Where things are

| In site/src | |
|-|-|
| `rules/` | Words, the delay machine and the censor |
| `town/` | The listeners, their vocabulary and their gossip. Of `rules/` it imports only `heard.stet` |
| `story/` | The five scripts. A save holds positions of words, so a change to a script, or to who rings in, changes saved weeks |
| `show/` | A broadcast, its report, the standing rumors and the week. None of these four folders has a var or a view |
| `game.stet`, `saved.stet`, `keys.stet` | The page's state |
| `booth/`, `paper/`, `screens/`, `pictures/` | The views |
| `sound/` | Notes as plain data, and the Web Audio that plays them |

The scripts in `test/` drive the built site in Chromium, since a page test can't set the default font size or read a
color. `slow/every_window.mjs` is too slow for the gate, so run it after a change to the booth's styles.

Of Stet's parts it uses the look, icons, dialog, shortcuts and data_table. The clippings' pairs of
quotations aren't a data table, since they're prose with nothing to sort. The noticeboard's cards are the
browser's own radio buttons, which come with their keys. Space has its own handler,
since shortcuts doesn't report a key's release. Tabs would hide four of the five clippings, and
tooltips or toasts would cover words that the player has seconds to read.
