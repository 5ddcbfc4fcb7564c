# Reviews
## 2027-01-09, after "Put a released trout back where it was caught"
**No bug was found** in the rules, or in what the page reports. Two blemishes and some questions for the owner follow.

### What was tried
- 240 streams of ten minutes, with random casts, fights, releases and river levels, and stones dropped around trout that were going back. The project's audit checked every step. Its ceiling on the cost of swimming (367 a second for a 42 cm trout) had to be lifted: in a full spate, a trout that lost its lie in mid-dart paid at a rate of 413, which README.md allows.
- About 1,500 releases, and 82,000 swims from the net to a lie, among random stones. No trout got stuck, or sampled another lie within 30 seconds of regaining its own.
- Moving the river away and back before a release, at several speeds and with the boot in 40 places. The lie was always found again.
- In Chromium: three catches in a row, a double click on Release and on Keep, the net's time running out behind the help and in fast forward, random clicks, and touch screens from 320 pixels wide. The accounts agreed whenever they were read. No real phone or GPU was tried.

### Blemishes
Both are on a touch screen at 320 by 640, and neither shows at 390 by 844.

- **The tools run off the screen.** Choose Rod. Flies and Rod each go 13 pixels past an edge, which cuts off half of the Flies icon. They should fit in the toolbar. Both can still be pressed.
- **The Landed table is too wide.** Land Bramble, release it and open the sheet. The table ends 4 pixels past the screen's edge. The pecking order does fit.

### For the owner to decide
The figures are from 800 releases among the opening's stones, in the stream's first 20 minutes. Each trout was played without a mistake, and was released after either 2 or 20 seconds in the net. Of those, 577 got their lie back.

1. **Is it enough that only about half of released trout get their lie back and keep it for 30 seconds?** It was 411 of the 800. The ticket hopes to find a fish there next time.
   - 175 went hungry and left the stream: 86 from the net, 7 on the way, and 82 within 30 seconds of being back. Nothing in the help warns that a fight can do that.
   - 130 backed off from a rival, which is README.md's open question. That's one in six here, and it says one in eight.
   - 79 were turned out, or otherwise lost the lie, within 30 seconds of being back.
   - 5 left to spawn.
2. **Should a trout that's back stay its 30 seconds before it leaves to spawn?** If its season ended while it was away, the news says "is back in its lie", and a fifth of a second later "heads upstream to spawn". The ticket says that it rests and feeds, but a test pins this, so it looks deliberate.
3. **Should a phone always show that a trout is back?** It has one line of news. In 25 of the 577 returns, other news came later in the same step, so a phone would never show that line.
4. **Should a lie that goes and comes back just after a release count as the same one?** Release a trout from the near bank, and before it has moved, put the river up to 150 and back to 100. Its lie is there and vacant, but it settles behind the boot. Done before the release, the same thing leaves it going home. Dragging the boot a meter off and back also ends a return.
5. **Should a stone that's dropped while the stream is paused land?** It hangs in the air at about twice its size, and hides the water around it, until Play is pressed. Anyone who asks for reduced motion starts paused.

### What the claims permit
These slips were made together in a copy, and `stet prove` still passed. README.md now says that these things are only tested.

- Five times a second, every trout forgets the patterns that hooked it, the lie that it darted from, and when its next trip is due.
- A lie that's found again after the current changes is taken for a different one.
- No trout ever turns out a shorter one.
