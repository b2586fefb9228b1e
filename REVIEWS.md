# Reviews

## 2027-01-08, at 890c546
**No bug was found.**

### What was tried
All of this was in the built program, on a terminal.
- 300 rounds from 30 seeds, with random answers in small letters and capitals. A separate model, written from the customers' rules, agreed with all 9,000 offers, fair values, insider chances and worths, and with each profit, the order of m, the score box and the closing lines.
- The score box in each phase, with 36 stray inputs, such as arrows, control keys, a paste and bytes that aren't UTF-8. None did anything, and closing the box gave back the same screen.
- With the box open: shrinking to 79 by 24, 80 by 23 and 1 by 1, growing to 300 by 90, and Ctrl-Z and then fg. Also opening it again and again during the reveal, where the dice waited.
- Leaving each phase by q, Ctrl-C and four signals. The exit and the closing lines were the same with the box open, closed again or never opened.
- The least and greatest seeds, bad seeds, and a pipe for input or output.
- 3,000 rounds in one sitting, in 33 s. The box still opened at once, and matched the closing lines.

### For the owner to decide
README.md or NOTES.md names each of these gaps, and each was seen.
1. **From the bell to the last die, the box isn't the score that you'd leave with.** With `--seed 2`, Space, y 30 times and s, it says "No rounds yet." and "This round is added after the reveal." But q then prints "-57 after 1 round." The ticket asks for the score that you'd leave with, but showing it would give the total away. This is the open question in NOTES.md.
2. **Alt with a key acts on the game behind the box.** With `--seed 2`, Space, s and Alt-Y, the box closes and you're short 3, which can't be undone. README.md names only Alt-Y, but Alt-N passes, Alt-Space starts the reveal, and Alt-Enter leaves the results and their replay for good.
3. **A fresh seed can be found during its first round.** Given just the six names and the order of the first hour, a search of all the fresh seeds took under four minutes on four cores. It found the right seed, and so the dice, and no other. That matters only if players compare scores.

### What's called proved
In a scratch copy, each of these slips left every claim proved, though README.md's words ruled it out. The tests failed on each, and none is in the program.
- A new method of the game, on the key a, accepts the waiting offer.
- A new method of the game plays ahead in a copy of the round, and the desk shows the next offer's price.
- The thirtieth answer starts the reveal, without Space.
- Opening the score box also closes the replay.
- The box shows luck with the wrong sign, and says "No rounds yet." after one round.

## 2027-01-08, at 5b28d1b
**No bug was found.** This review looked where the one above didn't, and left out what's called proved.

### What was tried
All of this was in the built program, on a terminal.
- 200 rounds against a separate model of the desk, board, tape, results and every step of the replay, with its reasons, dice and running totals. Guesses were changed, and the help, the score box and the question about quitting were opened and closed, at random. Every figure agreed, and nothing was cut off.
- Half of those rounds were extreme deals, picked from 30 million seeds: totals of 6, 7, 35 and 36, or three lukewarm insiders. Profits ran from -2087 (`--seed 10646855`, y 30 times) to +963, and fair values from 7.8 to 34.2.
- About 30 stray inputs at the desk, with an offer waiting, such as a paste, mouse reports, and function keys and terminal replies that end in y, n, q or S. None did anything, or swallowed the next key.
- Keys typed before the start, held down, or sent just behind q or Ctrl-C, and four terminals' codes for Home and End.
- NO_COLOR, other values of TERM and the locale, sizes from 0 by 0 to 1000 by 500, and the question about quitting in a tiny terminal.
- Closing the terminal, starting in the background, and Ctrl-Z and a resize during the reveal. The terminal's modes came back after q, and an idle game used no CPU.
- The reveal under a stream of keys, and in a second round. It always took about 2.7 s.
- Twenty rounds each of 25 seeds, some adjacent, opposite or 2^32 apart. No round came up twice.

### For the owner to decide
README.md or NOTES.md gives the rule behind each of these, and each was seen.
1. **The replay says "they wanted more" of an offer that shrank.** With `--seed 4`, Space and y 30 times, the desk says of offer 19, "Since you traded: 1 smaller." Step 19 of the replay says, "You had traded, so they wanted more." Both are true, since Hugo offers 4 lots where he'd have offered 2 with no trades. But only NOTES.md says that an insider stops growing after two trades, so a player sees a contradiction. By the model, it happens in 1,703 of the first 3,000 seeds if every offer is accepted.
2. **A mistake can raise both Expected and the profit.** With `--seed 32`, the answers nnyyyy nnnyny ynynny yynnyn nynynn give -29, Expected +149.4 and "No mistakes." Passing offer 6 as well gives -21, Expected +152.2 and "1 mistake cost 7.2." This is the limit in README.md, that a worth ignores later offers, and its ticket accepted it.
3. **A bad last round can be dropped at offer 30.** With `--seed 2`, Space, y 29 times and Ctrl-C, it prints "0 after 0 rounds". One more y makes that "-57 after 1 round". The player has seen all thirty offers by then, and the closing lines don't say that a round was left. Its ticket asked for this rule, and it matters only if players compare scores.

### Also noticed
- From -1000 down, the replay's running totals touch their labels, as in "in all-2087".
- If a key's code arrives in two parts 80 ms apart, as it might on a slow link, the rest is read as keys. F5 then changes a guess. At 30 ms it doesn't.
