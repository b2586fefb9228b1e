# Reviews

## 2027-01-08, at 890c546
**No bug was found.**

### What was tried
All of this was in the built program, on a terminal.
- 300 rounds from 30 seeds, with random answers in small letters and capitals. A separate model, written from the customers' rules, agreed with all 9,000 offers, fair values, insider chances and worths, and with each profit, the order of m, the score box and the closing lines.
- The score box in each phase, with 36 stray inputs, such as arrows, control keys, a paste and bytes that aren't UTF-8. None did anything, and closing the box gave back the same screen.
- With the box open: shrinking to 79 by 24, 80 by 23 and 1 by 1, growing to 300 by 90, and Ctrl-Z and then fg. Also opening it again and again during the reveal, where the dice waited.
- Leaving each phase by q, Ctrl-C and four signals. The exit and the closing lines were the same with the box open, closed again or never opened.
- The least and greatest seeds, bad seeds, and a pipe for input or output.
- 3,000 rounds in one sitting, in 33 s. The box still opened at once, and matched the closing lines.

### For the owner to decide
README.md or NOTES.md names each of these gaps, and each was seen.
1. **From the bell to the last die, the box isn't the score that you'd leave with.** With `--seed 2`, Space, y 30 times and s, it says "No rounds yet." and "This round is added after the reveal." But q then prints "-57 after 1 round." The ticket asks for the score that you'd leave with, but showing it would give the total away. This is the open question in NOTES.md.
2. **Alt with a key acts on the game behind the box.** With `--seed 2`, Space, s and Alt-Y, the box closes and you're short 3, which can't be undone. README.md names only Alt-Y, but Alt-N passes, Alt-Space starts the reveal, and Alt-Enter leaves the results and their replay for good.
3. **A fresh seed can be found during its first round.** Given just the six names and the order of the first hour, a search of all the fresh seeds took under four minutes on four cores. It found the right seed, and so the dice, and no other. That matters only if players compare scores.

### What's called proved
In a scratch copy, each of these slips left every claim proved, though README.md's words ruled it out. The tests failed on each, and none is in the program.
- A new method of the game, on the key a, accepts the waiting offer.
- A new method of the game plays ahead in a copy of the round, and the desk shows the next offer's price.
- The thirtieth answer starts the reveal, without Space.
- Opening the score box also closes the replay.
- The box shows luck with the wrong sign, and says "No rounds yet." after one round.
