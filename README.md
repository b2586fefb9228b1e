# Why Are They Selling

A trading game for the terminal. Six dice are hidden, and at the closing bell each lot is worth their total, which is 21 on average. Six customers each come to your desk five times, and you accept their offer or pass. Someone selling at 19 looks like a gift, but why are they selling?

| Kind | How many | What drives them | Their tell |
|-|-|-|-|
| Insider | 2 or 3 | They've seen 3 or 4 dice | If keen, grows after each of the first two trades, and shrugs off a pass |
| Forced | 2 or 3 | They must buy, or must sell, whatever the price | Comes back bigger and keener after a pass |
| Follower | 1 or 2 | The others' last three offers | Changes sides with the crowd |

A board records every offer. After the reveal you see who knew what and what you earned from each kind, and a replay gives the reason for each offer.

## Skill or luck
Once the last die has turned, each answer is judged by what you could have known when you gave it.

| Measure | What it is |
|-|-|
| Fair value | The total to expect from the offers up to this one and your earlier answers, by the exact odds |
| Insider chance | The chance, by the same odds, that this customer is an insider |
| Worth | What accepting would gain if the total were the fair value |
| Mistake | Accepting a worth of -1.0 or less, or passing one of +1.0 or more. It costs that much |
| Expected | The sum of the worths that you accepted |
| Luck | Your profit less Expected |

A worth ignores how your answer changes later offers. So passing on a forced customer to get a better price may count as a mistake.

## Running it
It needs a terminal of at least 80 by 24.

    stet build
    tmp/main             # fresh deals
    tmp/main --seed 7    # the same deals each time

| Key | What it does |
|-|-|
| y, n | Accept or pass |
| 1 to 6 | Note your guess at that customer's kind |
| Space | Close the help, or reveal the dice after the bell |
| r | Open or close the replay. Left, Right, Home and End move through it |
| m | Replay your costliest mistake, and then the next costliest |
| Enter | Start the next round, from the results |
| s | Show your score so far, in a box over the game. s, Space or Esc closes it |
| ?, q | Help, quit |

Caps Lock makes no difference. When you leave, it prints your score and the seed, and then Expected, luck and the mistakes if any round counts. A round counts from its bell, whether or not you stay for the dice.

The score box has the same figures, except from a round's bell until its last die has turned. It then leaves that round out, and says so, so as not to give the dice away.

It has three limits:
- Someone who searches the seeds with a program can find the dice, from the names and the order of the first hour. A fresh seed has only nine digits, so that takes minutes.
- Alt with a key is read as Esc and then that key, since a terminal sends both alike. The Esc closes the help, the score box, the question about quitting or the replay, and the key then acts on the game behind it. So Alt-Y accepts the offer, Alt-N passes it, Alt-Space starts or finishes the reveal, and Alt-Enter leaves the results for good.
- A function key, an arrow or any other key that's sent as a code can be read as other keys if that code arrives in two parts, as on a slow link. Split by 80 ms, F5 can change two guesses, F2 can act as q, and an arrow can close the replay.

## What's proved
The proofs are about the game's state and its sums. What's drawn or printed is only tested, and that includes putting the right figure beside each word.

**The deal and the customers**
- The dice, and who saw which, never change during a round. There's a new deal only after the results. It follows from the seed and the round's number alone, and starts with no trades or guesses.
- The customers, their moods and their order are drawn without looking at the dice, from the random numbers that come after the roll. That those numbers are unrelated to the dice is only tested.
- Given the same public record, a customer makes the same offer whatever the dice that they haven't seen, and whoever the other customers really are.
- An insider only offers a price that they expect to win on. A forced customer always offers their own side, at a price that's better for you than 21.
- Moods aside, a keen insider offers one lot more after each of your first two trades with them, and the same again after a later trade or a pass. Keen means that they expect a total at least 2 from 21. That the help says so is only tested.
- Until the reveal, a screen can get nothing from the seed or the deal but names and offers. The reveal can't start until all thirty offers have been answered.

**Your trades**
- An answer records exactly the offer that was waiting, and is never changed or undone. A pass gains and loses nothing.
- Your position is the lots that you bought less those that you sold.
- Your profit is exactly the sum of each trade's gain or loss against the true total. So are the earnings from each customer and each kind, and the three kinds add up to the profit.

**Skill or luck**
- An answer is judged only by its own offer, and the offers and answers before it. The dice, who was really who, your guesses and later offers make no difference. That the odds are right is only tested.
- Given the fair values, each worth, mistake and cost, and Expected, are as the table above defines them. Expected and Luck add up to exactly the profit, for a round or for several.
- The game holds none of these measures for a round until its last die has turned. In any round, a screen can call for the odds only as a key or the clock turns that die. It can't get them sooner from the closing score, or by finishing the reveal in a copy of the game.
- Mistakes are ranked from the costliest, with the earliest first among equals, and none is skipped. That m goes through them, and from the last to the first, is only tested.

**The replay**
- The reason "You had traded, so they wanted more." is chosen only for an offer with more lots than that customer's previous one, which you accepted. Which reason each offer gets otherwise, and that it's shown at the right step, is only tested.

**Your score**
- The bank keeps each round's profit, Expected and mistakes once, from its results on, and never changes an earlier one.
- Until the last die turns, the Bank at the top of the screen adds up just the earlier rounds. Its amount from then on is only tested.
- The closing score counts every round whose bell has rung, once each, and no other.
- The score box adds up the same rounds, less one that's between its bell and its last die. In those sums too, Expected and luck make exactly the profit.

**The keys**

Each of these is proved of the code that handles that key. That the key always reaches that code, and that no other code answers an offer, starts the reveal or changes the game behind the score box, is only tested.
- The desk accepts an offer only on y or Y, and passes one only on n or N. Each of those keys that it takes is answered.
- The desk asks for the reveal only on Space.
- A guess steps through the kinds in the same order whoever the customer is, and changes nothing else. Once the dice start to turn, the guesses are fixed and trading can't reopen.
- Opening or closing the score box changes nothing else in the game, or in the closing score.
- Before the bell, q never quits a round in which you've traded without asking first, whatever the terminal's size. That it quits at once after the bell is only tested.

**What the proofs leave open**

A later change could do any of these and still be proved. The tests below would catch it only on the screens and in the rounds that they play.
- Code that rightly holds a secret could pass it on. The dealer could hide a motive in a customer's name, or main could draw the seed.
- The game could play ahead in a copy of the round, and give a screen the offers that are still to come.
- Once the reveal has started, a screen could show a die, the total or the profit before its turn. The wrong key or timer could also cut the reveal short, and the results could draw a die as still hidden.
- A screen could work out the measures early with its own copy of the code for the odds.
- A screen could ignore a key, or at once undo one other than y or n.
- The terminal library could change the game between keys, or main could after the last one.

Ranges, overflow, and that no screen asks for the dice before the reveal, are checked as the game runs. If a check fails, the screen panics and shows nothing secret, and the terminal library undoes that key. It isn't proved that this never happens.

## What's only tested
- That the screen gives nothing away before the reveal. Over three rounds of random keys, from round 1, 4 or 999, each screen has to match that of a game with the same offers and earlier scores, but another seed, other dice and other motives.
- That nothing but the dice and the list of keys changes on the screen from the bell to the last die, in rounds drawn from 1 to 256.
- That the figures on the screen are the right ones. A test player copies the offers off the screen into its own ledger, and checks the header, desk, board, tape, results and replay, with its reasons, against it, over three rounds from round 1, 4 or 999. "Accepting everything" is checked by playing the deal that way. The ledger takes just the odds from the game, and works out the other measures and the order of m itself.
- That the replay's offers and figures stand apart, with each offer under its hour and nothing cut off. The ledger checks that too, and also plays deals that are rigged for gains and losses of four digits.
- That the odds are right. At 38 offers, they're compared with a slow model that tries every roll, peek and seating. The chances that they start from are compared with 100,000 real deals.
- That the odds are honest. Seven robots play 2,000 rounds each, and their luck has to average within three standard errors of zero. Customers also have to be insiders about as often as their chance says.
- That the game stands still behind the help, the score box, the question about quitting, and a terminal that's too small.
- That each capital does what its small letter does, on every screen.
- The other keys, the wording, the layout, and the choice of a fresh seed.
- The lines that are printed at the end, after q, Ctrl-C and four signals, from each phase of a round.
- That the dice are fair, the mix of customers, and their other tells. In drawn rounds, each kind's offers are checked against the help's words for its tell.
- That the dice say nothing about who is who, and that seats, names, moods, queues and the round before say nothing about either. This is counted a pair at a time over 6,000 deals, so it could miss a faint or rare link.
- That skill pays, as below.

## How much skill pays
Robots play the same 5,000 rounds. The fractions of their averages are dropped.

| The robot | Profit a round |
|-|-:|
| Accepts everything | -42 |
| Refuses everything | 0 |
| Accepts any offer with a ! that leaves it within 5 lots of flat | +44 |
| Wants a better price the more that it holds | +52 |
| Estimates the total from all the prices so far, whoever offered them | +60 |
| Estimates it from the sizes of all the offers, whoever made them | +67 |
| Reads the tells, and trusts the likely insiders | +72 |
| Accepts exactly the offers of positive worth, by the exact odds | +81 |

So reading the customers pays best, but most of its profit can be had without. Going by the tells earns about 28 a round more than keeping near flat, and only 5 more than the best rule that was tried which doesn't tell them apart. The exact odds add about 9 more. There may be better rules of either sort.

## The code
| In src/ | What it has |
|-|-|
| dice, book | The dice, the public record and the accounts |
| customer, deal | How offers are chosen, and all that chance decides |
| round, outcome | A round with its secrets kept, and one with them revealed |
| priors, odds | How likely each deal is, before any offer and after each |
| verdict | Worths, mistakes and their order, Expected and luck |
| hidden | The wrapper that keeps the seed and the deal from the screens |
| app | The phases, the guesses, the bank and the closing score |
| view, `*_view`, look | The keys and the layout, each panel, and their shared styles |
| main | The command line and the terminal |
