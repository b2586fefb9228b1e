# Notes

## Rules that must always hold
1. The dice never change once a round has begun, and nor does who saw which.
2. Customers act only on the dice they've seen, their own needs and the public record.
3. My final profit is exactly the sum of each trade's gain or loss against the true total, and what I earned from each kind of customer adds up to it.
4. When I accept, I get exactly the offer that I was shown. When I pass, nothing is traded. The board keeps both, and never rewrites them.
5. Nothing but the customers' offers gives away the dice, or who is who, before the closing bell. This is about what the game shows its player.
6. Eagerness is honest evidence: an insider never offers a trade that they expect to lose on, and a forced customer never changes sides.
7. Reading the customers pays better than accepting or refusing blindly. It needn't beat other ways to play.
8. My closing score is exactly the sum of my profits from every round whose bell has rung, each counted once, however I leave.
9. Until the last die turns, the Bank on the screen says nothing about this round.
10. A capital letter does exactly what its small letter does.
11. An answer is judged only by what was public when I gave it. The dice, who was really who, my guesses and later offers make no difference.
12. Expected and Luck add up to exactly my profit, in each round, in "Score so far" and when I leave.
13. The odds are honest: over many rounds, luck averages about zero for any way of playing that sees only the screen.
14. No screen shows this round's measures until its last die has turned, in any round.
15. Looking at my score changes nothing in the game, or in what's printed when I leave.
16. The replay never says that a customer wanted more unless that offer has more lots than their previous one.
17. Every screen fits 80 by 24 with nothing cut off, and in the replay no offer or figure touches its neighbor. The tape is a chart with one column for each offer, so its letters may stand side by side.
18. Moods aside, a keen insider offers one lot more after each of my first two trades with them, and no more after a later trade or a pass. The help says so.

## Other rules
- A customer's needs include a mood for each hour: a point more on the price, a lot more, and a side to take when nothing else decides it. Moods are dealt before the round, without regard to the dice.
- An insider values each die that they haven't seen at 3.5. They're keen if their estimate is at least 2 from 21. Otherwise they're lukewarm, and no trade makes them grow.
- The replay's reason for a keen insider ends "You had traded, so they wanted more." if their previous offer was their first or second trade, and this one has more lots. If it was their third or fourth trade, it ends "Past two trades, only moods move them." Otherwise it ends "That was worth paying to trade on."
- A forced customer offers their side at every visit, and the player may refuse them all day. They add a lot after a pass, and a point for each of up to two passes in a row. A trade resets both.
- A follower acts on the public record and their mood alone. They weigh the last three offers by other customers, by their lots, whether or not they were accepted.
- The sixth customer is an insider in half of all rounds, and forced or a follower in a quarter each. Two insiders may have seen the same die.
- A round counts once its thirtieth offer is answered, even with no trades. A round that's left before then doesn't count, and nothing is saved between sittings.
- Guesses can be changed until the dice start to turn. They're scored, but earn nothing.
- On the results, "Accepting everything" plays the same deal again with every answer yes.
- The fair value at an offer is the expected total for someone who knows exactly how rounds are dealt and offers are chosen. They've seen only this round's offers, up to and including this one, and the earlier answers. The insider chance is their chance that this offer's customer is an insider. Both come from exact odds, and are rounded to a tenth and to a whole percent. An exact half goes to the even digit.
- An offer's worth is what accepting it would gain at its rounded fair value. Accepting a worth of -1.0 or less is a mistake, and so is passing one of +1.0 or more. Its cost is that worth without its sign.
- Expected is the sum of the worths that were accepted, and Luck is the profit less Expected.
- The results give Expected, Luck, and the number and cost of the mistakes. Each step of the replay gives the fair value, the insider chance, the worth and any mistake's cost, and its board puts a ✗ after each mistake so far. Amounts have one decimal, and worth, Expected and Luck have a sign unless they're 0.0.
- The replay's board has each offer under its hour, written as it was during trading. To make room for the ✗ and a space, it has no sides and no seat numbers.
- On the results, or at a step that isn't a mistake, m opens the replay at the costliest mistake. At a mistake it goes to the next costliest, and from the last back to the first. Equal costs go in the order of their offers. With no mistakes, and on other screens, m does nothing and isn't listed.
- If any round counts, a second closing line adds up Expected, Luck and the mistakes of the rounds that do.
- s opens "Score so far" over any phase of a round, and is listed there as "s score". It does nothing in the help, at the question about quitting or in a terminal that's too small.
- That box has the words of the closing lines, without the seed, for the rounds whose last die has turned. With none, it says "No rounds yet." From a round's bell to its last die, it also says "This round is added after the reveal."
- s, Space or Esc closes the box, and does nothing else. q and Ctrl-C work as in the help, so declining to quit goes back to the game and not to the box. Other keys do nothing.
- Before the bell, q asks first if the player has traded. After it, q quits at once. Ctrl-C never asks, and exits with 130.
- The game waits behind the question about quitting. It also waits, even during the reveal, behind the help, behind "Score so far" and in a terminal that's too small. In such a terminal, only q and its question work.
- On the tape, a capital is a trade. An offer that was passed, or is still waiting, is a small letter.
- A fresh seed has at most nine digits, so that it can be passed on.
