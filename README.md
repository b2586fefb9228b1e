# Why Are They Selling

This is a trading game for the terminal, about what an offer tells you about the person who makes it. It lets you practice reading that evidence, and then shows how much of your result was skill and how much was luck.

Six dice are hidden, and at the closing bell each lot is worth their total, which is 21 on average. Six customers each come to your desk five times, offering to buy or sell, and you accept or pass. Someone selling at 19 looks like a gift, but why are they selling? Each customer is one of three kinds, and has a tell.

- **Two or three are insiders,** who have seen 3 or 4 of the dice. One who expects a total at least 2 from 21 is called keen. A keen insider offers more after each of your first two trades with them, and shrugs off a pass.
- **Two or three are forced** to buy, or to sell, whatever the price. After a pass, they offer more lots and a better price than they did at first.
- **One or two are followers,** who copy the heavier side of the others' last three offers.

A board records every offer. After the bell you reveal the dice, and see who knew what and what you earned from each kind. A replay then gives the reason for each offer.

## Building and playing
You need the Stet toolchain, and a terminal of at least 80 by 24.

    stet build
    tmp/main

That deals fresh rounds. Add `--seed N` to get the same deals each time. The game opens on its help, and the bottom row of the screen lists the main keys. Caps Lock makes no difference to them.

| Key | What it does |
|-|-|
| Space | It closes the help. After the bell it starts turning the dice, and a second Space turns them all. |
| y, n | They accept or pass the offer that's waiting. |
| 1 to 6 | They change your guess at that customer's kind, until the dice start to turn. |
| r | It opens the replay from the results, or closes it. Left, Right, Home and End move through it. |
| m | It replays your costliest mistake, then the next costliest, and so on round again. |
| Enter | It starts the next round from the results. |
| s | It shows your score so far in a box, which s, Space or Esc closes. |
| ? | It opens or closes the help. |
| q | It quits. If you've traded and the bell hasn't rung, it asks first. |

When you leave, the game prints your score and the seed. If any round counts, a second line adds up Expected, luck and your mistakes. A round counts from its bell, whether or not you stay for the dice. The score box has the same figures, but it leaves a round out from its bell until its last die has turned, so as not to give the dice away.

## An example
1. Run `tmp/main --seed 2`, and press Space to close the help.
2. Press y three times, to accept the first three offers. The desk then shows the fourth.

       ╭ 11:30 · Offer 4 of 30 ────────────────────╮
       │ Ada wants to SELL 3 at 18 !!!             │
       │ “I'm practically giving them away.”       │
       │ First visit.                              │
       │                                           │
       │ If total is    13    17    21    25    29 │
       │ Accept        -17    +3   +23   +43   +63 │
       │ Pass           -2    +6   +14   +22   +30 │
       ╰───────────────────────────────────────────╯

   Each ! is a point that Ada gives up against 21. The last two rows give your profit so far at five possible totals, if you accept and if you pass.
3. Press y 27 more times, and the bell rings. Press Space twice to reveal the dice. They total 16, and Ada turns out to be an insider who had seen a 4 and two 1s.
4. Press q. The game prints these closing lines.

       -57 after 1 round. For the same deals: --seed 2
       Expected +14.5, luck -71.5. 16 mistakes cost 92.0.

So you lost 57. By what you could have known, your trades were worth +14.5, and the rest was bad luck. Sixteen of them were mistakes all the same, and Ada's bargain was one.

## Skill or luck
Once the last die has turned, each answer is judged by what you could have known when you gave it.

- An offer's **fair value** is the total to expect, by the exact odds, from the offers up to that one and your earlier answers.
- Its **insider chance** is the chance, by the same odds, that its customer is an insider.
- Its **worth** is what accepting it would gain if the total were the fair value.
- It's a **mistake** to accept a worth of -1.0 or less, or to pass one of +1.0 or more. The mistake costs that worth, without its sign.
- **Expected** is the sum of the worths that you accepted, and **Luck** is your profit less Expected.

To see how much skill pays, robots play the same 5,000 rounds. The table drops the fractions of their averages.

| How the robot plays | Profit a round |
|-|-:|
| It accepts everything. | -42 |
| It refuses everything. | 0 |
| It accepts any offer with a ! that leaves it holding at most 5 lots, long or short. | +44 |
| It wants a better price the more that it holds. | +52 |
| It estimates the total from all the prices so far, whoever offered them. | +60 |
| It estimates the total from the sizes of all the offers, whoever made them. | +67 |
| It reads the tells, and trusts the likely insiders. | +72 |
| It accepts exactly the offers of positive worth. | +81 |

So reading the customers pays best, but only 5 a round more than the best rule that was tried which doesn't tell them apart. There may be better rules of either sort.

## Limits
- A worth ignores how your answer changes later offers. So passing on a forced customer to get a better price may count as a mistake.
- Someone who searches the seeds with a program can find the dice, from the names and the order of the first hour. A fresh seed has at most nine digits, so that it can be passed on, and the search takes minutes.
- Alt with a key is read as Esc and then that key, since a terminal sends both alike. The Esc closes the help, the score box, the question about quitting or the replay, and the key then acts on the game behind it. So Alt-Y accepts the offer, Alt-N passes it, Alt-Space starts or finishes the reveal, and Alt-Enter leaves the results for good.
- A function key, an arrow or any other key that's sent as a code can be read as other keys if that code arrives in two parts, as on a slow link. If the parts are 80 ms apart, F5 can change two guesses, F2 can act as q, and an arrow can close the replay.

## What's proved
`stet prove` checks these for every input. They're about the game's state and its sums. What's drawn or printed is only tested, and that includes putting the right figure beside each word.

**The deal and the customers**
- The dice, and who saw which, never change during a round. A new deal comes only after the results. It follows from the seed and the round's number alone, and starts with no trades or guesses.
- The customers, their moods and their order are drawn without looking at the dice.
- Given the same public record, a customer makes the same offer whatever the dice that they haven't seen, and whoever the other customers really are.
- An insider only offers a price that they expect to win on. A forced customer always offers their own side, at a price that's better for you than 21.
- A customer's mood can add a lot to any offer. Apart from that, a keen insider offers one lot more after each of your first two trades with them, and the same again after a later trade or a pass.
- The replay chooses the reason "You had traded, so they wanted more." only for an offer with more lots than that customer's previous one, which you accepted.
- Until the reveal, a screen can get nothing from the seed or the deal but names and offers. The reveal can't start until all thirty offers have been answered.

**Your trades and your score**
- An answer records exactly the offer that was waiting, and is never changed or undone. A pass gains and loses nothing. Your position is the lots that you bought less those that you sold.
- Your profit is exactly the sum of each trade's gain or loss against the true total. So are the earnings from each customer and each kind, and the three kinds add up to the profit.
- The bank keeps each round's profit, Expected and mistakes once, from its results on, and never changes an earlier round's. Until the last die turns, the Bank at the top of the screen adds up just the earlier rounds.
- The closing score counts every round whose bell has rung, once each, and no other. The score box adds up the same rounds, less one that's between its bell and its last die.

**Skill or luck**
- An answer is judged only by its own offer, and the offers and answers before it.
- Given the fair values, each worth, mistake and cost, and Expected, are as defined above. Expected and Luck add up to exactly the profit, for a round or for several, and in the score box.
- The game holds none of these measures for a round until its last die has turned. A screen can call for the odds only as a key or the clock turns that die, and can't get them sooner from the closing score or from a copy of the game.
- Mistakes are ranked from the costliest, with the earliest first among equals, and none is skipped.

**The keys**

Each of these is proved of the code that handles the key. It's only tested that the key always reaches that code, and that no other code answers an offer, starts the reveal or changes the game behind the score box.
- The desk accepts an offer only on y or Y, passes one only on n or N, and answers each of those keys that it takes. It asks for the reveal only on Space.
- A guess steps through the kinds in the same order whoever the customer is, and changes nothing else. Once the dice start to turn, the guesses are fixed and trading can't reopen.
- Opening or closing the score box changes nothing else in the game, or in the closing score.
- Before the bell, q never quits a round in which you've traded without asking first, whatever the terminal's size.

## What the proofs leave open
A later change could do any of these and still be proved. The tests would catch it only on the screens and in the rounds that they play.
- Code that rightly holds a secret could pass it on. The dealer could hide a motive in a customer's name, or main could draw the seed.
- The game could play ahead in a copy of the round, and give a screen the offers that are still to come.
- Once the reveal has started, a screen could show a die, the total or the profit before its turn. The wrong key or timer could also cut the reveal short, and the results could draw a die as still hidden.
- A screen could work out the measures early with its own copy of the code for the odds.
- A screen could ignore a key, or at once undo one other than y or n.
- The terminal library could change the game between keys, or main could after the last one.

The game checks as it runs that numbers are in range and don't overflow, and that no screen asks for the dice before the reveal. If a check fails, the screen panics and shows nothing secret, and the terminal library undoes that key. It isn't proved that this never happens.

## What's only tested
`stet test --thorough --scripts` checks these on some inputs.
- **The screen gives nothing away.** Over three rounds of random keys, each screen before the reveal has to match that of a game with the same offers but other secrets. From the bell to the last die, nothing may change but the dice and the list of keys.
- **The figures on the screen are right.** A test player copies the offers into its own ledger, takes the odds from the game, and checks each screen of a round against it. That covers the Bank, the replay's reasons, the order of m, and that figures of four digits fit and stand apart.
- **The odds are right.** At 38 offers, they're compared with a slow model that tries every roll, every choice of dice to see and every seating. The chances that they start from are compared with 100,000 real deals.
- **The odds are honest.** Seven robots play 2,000 rounds each, and their luck has to average within three standard errors of zero. Customers also have to be insiders about as often as their chance says.
- **The deal is fair.** The dice come up evenly, and say nothing about who is who. Seats, names, moods, queues and the round before say nothing about either. Those links are counted a pair at a time over 6,000 deals, so a faint or rare one could be missed.
- **The customers are as the help says.** That covers the mix of kinds, and the help's words for each tell.
- **The game stands still** behind the help, the score box, the question about quitting and a terminal that's too small.
- **The closing lines are right** after q, Ctrl-C and four signals, from each phase of a round. After the bell, q quits at once.
- **The rest is only tested too.** That means Caps Lock, the other keys, the wording, the colors, the layout, the choice of a fresh seed, the robots' profits and the example above.

## Changing the game
AGENTS.md says what each file has and where a new test goes. NOTES.md has the rules that must always hold, and the finer ones that this page leaves out.
