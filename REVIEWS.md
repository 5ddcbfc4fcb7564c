# Reviews
## 2027-01-09, after "Put a released trout back where it was caught"
**No bug was found** in the rules, or in what the page reports. Two blemishes and some questions for the owner follow.

### What was tried
- 240 streams of ten minutes, with random casts, fights, releases and river levels, and stones dropped around trout that were going back. The project's audit checked every step. Its ceiling on the cost of swimming (367 a second for a 42 cm trout) had to be lifted: in a full spate, a trout that lost its lie in mid-dart paid at a rate of 413, which README.md allows.
- About 1,500 releases, and 82,000 swims from the net to a lie, among random stones. No trout got stuck, or sampled another lie within 30 seconds of regaining its own.
- Moving the river away and back before a release, at several speeds and with the boot in 40 places. The lie was always found again.
- In Chromium: three catches in a row, a double click on Release and on Keep, the net's time running out behind the help and in fast forward, random clicks, and touch screens from 320 pixels wide. The accounts agreed whenever they were read. No real phone or GPU was tried.

### Blemishes
Both are on a touch screen at 320 by 640, and neither shows at 390 by 844.

- **The tools run off the screen.** Choose Rod. Flies and Rod each go 13 pixels past an edge, which cuts off half of the Flies icon. They should fit in the toolbar. Both can still be pressed.
- **The Landed table is too wide.** Land Bramble, release it and open the sheet. The table ends 4 pixels past the screen's edge. The pecking order does fit.

### For the owner to decide
The figures are from 800 releases among the opening's stones, in the stream's first 20 minutes. Each trout was played without a mistake, and was released after either 2 or 20 seconds in the net. Of those, 577 got their lie back.

1. **Is it enough that only about half of released trout get their lie back and keep it for 30 seconds?** It was 411 of the 800. The ticket hopes to find a fish there next time.
   - 175 went hungry and left the stream: 86 from the net, 7 on the way, and 82 within 30 seconds of being back. Nothing in the help warns that a fight can do that.
   - 130 backed off from a rival, which is README.md's open question. That's one in six here, and it says one in eight.
   - 79 were turned out, or otherwise lost the lie, within 30 seconds of being back.
   - 5 left to spawn.
2. **Should a trout that's back stay its 30 seconds before it leaves to spawn?** If its season ended while it was away, the news says "is back in its lie", and a fifth of a second later "heads upstream to spawn". The ticket says that it rests and feeds, but a test pins this, so it looks deliberate.
3. **Should a phone always show that a trout is back?** It has one line of news. In 25 of the 577 returns, other news came later in the same step, so a phone would never show that line.
4. **Should a lie that goes and comes back just after a release count as the same one?** Release a trout from the near bank, and before it has moved, put the river up to 150 and back to 100. Its lie is there and vacant, but it settles behind the boot. Done before the release, the same thing leaves it going home. Dragging the boot a meter off and back also ends a return.
5. **Should a stone that's dropped while the stream is paused land?** It hangs in the air at about twice its size, and hides the water around it, until Play is pressed. Anyone who asks for reduced motion starts paused.

### What the claims permit
These slips were made together in a copy, and `stet prove` still passed. README.md now says that these things are only tested.

- Five times a second, every trout forgets the patterns that hooked it, the lie that it darted from, and when its next trip is due.
- A lie that's found again after the current changes is taken for a different one.
- No trout ever turns out a shorter one.

## 2027-01-09, a second look: the controls, and the stream apart from going back
**Two bugs were found,** both in the controls. None was found in the rules or the accounts.

### Bugs
1. **A take throws the river into full spate, if the River slider is being held.**
   - *Input:* Open the page at 1280 by 720, choose Rod, and cast the olive beside the boot, at pixel (333, 456). While the fly drifts, press the slider's knob. When "Strike!" shows, move 2 pixels to the left and let go.
   - *Right answer:* The river stays at 100, or drops to 95, as it does with no take. The visitor only nudged it down.
   - *What it did:* The slider jumped 139 pixels to the left, and the river went to 150, its highest. Two seconds later, three of the ten trout had no lie.
   - A finger does the same on a phone held sideways, at 844 by 390, but not upright. It also goes the other way: hold the knob as a trout's 20 seconds in the net run out, nudge it up, and the river falls from 100 to 60.
2. **On a phone, a boot that's dragged to the bottom can't be picked up again.**
   - *Input:* On a touch screen at 390 by 844, drag the opening's boot straight down, and lift the finger at y = 790.
   - *Right answer:* The boot can be dragged back. README.md says to drag it, and that only letting go over the bank takes it out. Here it was let go over water.
   - *What it did:* The boot stayed in the stream, wholly behind the toolbar, where it shows dimly. Every pixel that would pick it up belongs to the toolbar. It took turning the phone sideways to uncover it, and a reload loses the whole stream.

### What was tried
- 48 layouts of up to 14 stones and boots, in dams, in clumps and along a bank, at river levels from 60 to 150, for 20 minutes each. No insect was trapped in an eddy.
- 3,673 trout landed among 160 such layouts, played in three ways. None jumped, left the view, stayed under a stone or missed the net. No trout got stuck on its way to a lie or out of the stream.
- Six hours of the stream left alone, and half an hour of the page, whose memory didn't grow then or over 90 resizes.
- In Chromium: sorting the pecking order while it changes, opening the help in mid-drag, a take behind the help, the keys with the slider focused, a stream with no stones or lies, and a full one.
- The served page, in real time with nothing drawn. It started in half a second, and a frame took 1 ms at rest and 9 ms during a drag. No real phone or GPU was tried.

### Blemishes
- **On a small phone held sideways, the toolbar covers much of the stream.** At 667 by 331 with Rod chosen, it takes 146 of the 331 pixels, so there's no casting to the near half. It also reaches the water that a hooked trout runs in, though README.md says that the fight keeps away from the controls. Going by its measured edge, it would hide the trout for over a second in 35 of 902 fights.
- **A trout's card can cover that trout.** At 390 by 844, touch Tansy as the stream opens. The card hides much of its reach, and the rings around the insects there.
- **"The stream is full" covers the tools on a phone,** and each further touch stacks another copy over the water.
- **The keyboard loses its place when the net's time runs out.** Tab to Release and wait. Nothing has the focus then, whereas pressing Release gives it back to the stream.
- **Holding P down** switches between pause and play on every repeat.

### For the owner to decide
1. **Should a newcomer get the name of a trout that was landed?** Keep Bramble at the opening. In one run, 29 minutes of the stream's time later, the news said "Bramble arrives from upstream, 51 cm long", and the sheet had Bramble both in the pecking order and as kept. The two have the same color. With no fishing, a second Bramble comes after 11 minutes.
2. **Do displacements run downstream often enough?** In the six hours, 688 trout that were turned out next settled downstream, 446 didn't, and 4 left. SPEC.md has a watcher "seeing displacements run downstream".
