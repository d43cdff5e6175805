# Reviews

The bugs below are fixed, and the questions are settled. README.md has today's rules and limits.

## 2027-01-08, at 1477aba

Two bugs, both seen on the built page in Chromium. Neither breaks one of SPEC.md's three rules.

### Bugs

1. **During a pause, Space doesn't bleep the yellow word, and uncovers the word that was last clicked.**
   - Input: on Monday, click the first "Tilly" as it's printed. When "buns" turns yellow, press P, then Space,
     then P again.
   - Right answer: "buns" and "Tilly" are both covered. README.md and the briefing say that Space, like the red
     button, covers the yellow word, and that words can be covered during a pause. The red button does work then,
     and is still labeled "Space" when no word is yellow.
   - What it did: "buns" stayed bare and "Tilly" was uncovered, so her name went out. If no word has been clicked,
     Space covers nothing.

2. **Ignoring a saved apology can lose the night's other bleeps.** This takes a damaged save.
   - Input: after a careful Monday, apologize to Gus. Cover "blameless", let the first "lighthouse" through, and
     cover the next "bell", "Tilly", "parcels" and the last line's "bell" and "lighthouse". Then change "gus" to
     "maud" in the save, and read Tuesday's clipping:
     `{"nights":[[35,80,91,94,137,141],[-1,62,89,98,145,149]],"apologies":[null,"maud"]}`.
   - Right answer: those five words are still covered, and Tilly is "Kept secret". The ticket says that if a saved
     apology isn't allowed, "the night's others stay where they were".
   - What it did: Tuesday has no bleeps and "left nothing to the imagination", and Tilly "Went out". README.md gave
     this as a limit on 1 night in 344. With "blameless" and a random sixth of the boxes covered, other words were
     lost or covered on 101 of 338 nights. It never happened with careful play.

### For the owner to decide

- **Should a tab that's still running the previous version be able to save?** README.md said that it drops an
  apology's bleeps, but it can drop more. With the week from bug 2 saved as played ("gus"), a tab built from 33f66ae
  played Wednesday and saved Tuesday as `[]`. All six of that night's bleeps were gone for good, with no warning.
- **Should an apology with its name bleeped still sway the listeners?** This is README.md's open question. After a
  careful Monday, apologize to Crispin and cover just his name. The town believes "Radio Muttering apologizes to
  Crispin", yet Mrs Pym and Nan Crake go on guessing him. That departs from the ticket, in order to keep SPEC.md's rule.
- **Is Friday's "Anyone who helped me" lost if one helper is guessed in another's gap?** With the save below, the town
  believes "But Bess has been so loyal" where Tilly said "Gus". The morning says "Gus, Otto and Bess: Kept secret"
  and "Tilly is safe". It happened in 3 of 300 random weeks with every secret covered.
  `{"nights":[[35,80,91,94,128,137,141],[-5,48,55,62,65,80,89,98,145,149],[41,44,66,83,91,95,99,118,131,138,143],[26,52,88,96,102,107,115,142,154,160,165],[-5,29,37,39,74,77,81,91]],"apologies":[null,"desmond","gus","finch","marigold"]}`
- **Should the player be told of a save that can't be read?** With one that's cut short, or with
  `{"nights":[[35],[48]],"apologies":[null,7]}`, the title just offers "Start your shift". Finishing Monday replaces
  it without asking. The browser keeps a copy under "week.unread", which the page never offers.

### Tried, with nothing wrong

- 255 nights of random clicks and apologies, in windows from 1024 by 540 to 1920 by 1080. Everything stayed in sight,
  the clippings marked just the clicked words, and a reload gave the same morning. In seven smaller windows, down to a
  phone on its side, every box could be clicked for at least three seconds.
- 150 random saved weeks, read back from Saturday's page. In 5,465 bleeped lines, only covered words differed and every
  guess had the right labels. Ruins, withdrawals and the table agreed with a separate count.
- A build with other words under a careful week's bleeps gave the same beliefs.
- The ticket's cases 5 and 7, the endings' words with and without Tilly ruined, and the number of bleeps that sound.
- Two tabs with a question open, full storage, saves with odd positions or seven nights, double clicks on the buttons
  that throw nights away, and keys after the focused word has gone.
- Friday in real time with Space held, after four nights with everything covered, ran at 60 frames a second.

I didn't listen to the sound, or try another browser.

## 2027-01-08, a second review, at 5c6f164

Two small bugs, both seen on the built page in Chromium. Neither breaks one of SPEC.md's three rules. The code hasn't
changed since the review above, so its bugs are still open.

### Bugs

1. **Space that's held down before a pause ends bleeps nothing once the show is running again.** This is close to the
   first bug above, but here the words are lost after the pause, and none has to be yellow or clicked.
   - Input: on Monday, press P as the first "Tilly" is printed. Hold Space down, press P again, and keep holding until
     "tower" has gone out.
   - Right answer: "glazed", "buns", "Tilly" and "tower" are bleeped. README.md says that either Space or the red button
     can be held down, and the same steps with the mouse on the red button cover all four.
   - What it did: the button stayed up, and the town heard "Then I saw Tilly creep out of the tower". Resuming with the
     mouse covers nothing either. Space that was already down before the pause does go on working.

2. **With a larger font set in the browser, "The town hears" is missing from a laptop's window.**
   - Input: set Chromium's default font size to 24 ("Very large"), and go on air in a window of 1366 by 650 or 1280 by
     720. At 20 ("Large"), use 1024 by 540.
   - Right answer: README.md says that what the town hears is in sight "in any window at least 1024 wide and 540 high".
   - What it did: that panel was left out for the whole show, so the aired line was never shown, and nor was the
     warning that calls can't be bleeped. The words and the button still worked.

### For the owner to decide

- **Should the word under the mouse be yellow too?** The briefing says to hit Space as a word "turns yellow". Rest the
  mouse on Monday's first "Tilly" and it turns a paler yellow, but Space covers "glazed", which is next to go out.
- **Should the booth work in a high-contrast theme?** With forced colors, no word turns yellow, words that have gone out
  look like those in the delay, and the listeners' meters are blank. Covered and circled words still show, and the
  button still names its word.

### Tried, with nothing wrong

- The sound, rendered through Web Audio for one show of each night and measured. All 46 bleeps were a clean tone, on
  time and as long as their syllables. Every other word of the interviews sounded, and nothing clipped.
- 81 random weeks played on the page, checking what the booth shows during a show:
  - 2,136 calls came from the two fullest meters, each with a version that its caller had been shown thinking.
  - 736 detours followed the right caller, and quoted one of their guesses. Each recap quoted the last call.
  - 1,108 guessed names matched the board's forecast.
  - The listeners' thoughts, the note's stamps and the count of bleeps agreed with the morning paper.
- 200 random saves, with 290 unbleeped apologies, opened here and in a build of 33f66ae. Saturday's page and all five
  clippings were the same, but for the apology's new wording.
- Twelve careful weeks with "blameless" covered, whose apology was then damaged. No later night's bleeps moved.
- Choosing an apology and covering "blameless" by touch, on eight phone and tablet screens, and a long press on the button.
- Storage blocked by the browser, which the page reports and plays on through. Switching tabs, or leaving and coming
  Back, in mid-show. Dragging off the held button, holding Enter or Space on "Start a new week", and double clicks on the
  buttons that lead to a briefing.

I measured the sound but didn't hear it, and tried no other browser or real phone.
