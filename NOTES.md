# Notes

## Rules that must always hold
1. **Fixed dice.** The dice never change once a round has begun, and nor does who saw which.
2. **Customers.** Customers act only on the dice they've seen, their own needs and the public record.
3. **Eagerness.** Eagerness is honest evidence: an insider never offers a trade that they expect to lose on, and a forced customer never changes sides.
4. **Keen insiders.** Moods aside, a keen insider offers one lot more after each of my first two trades with them, and no more after a later trade or a pass. The help says so, and the replay never says that a customer wanted more unless that offer has more lots than their previous one.
5. **Answers.** When I accept, I get exactly the offer that I was shown. When I pass, nothing is traded. The board keeps both, and never rewrites them.
6. **Secrets.** Nothing but the customers' offers gives away the dice, or who is who, before the closing bell. This is about what the game shows its player.
7. **The last die.** In any round, until its last die has turned, no screen shows that round's measures, and the Bank says nothing about it.
8. **Profit.** My final profit is exactly the sum of each trade's gain or loss against the true total. What I earned from each kind of customer adds up to it. So do Expected and Luck, in each round, in "Score so far" and when I leave.
9. **The closing score.** My closing score is exactly the sum of my profits from every round whose bell has rung, each counted once, however I leave. Looking at my score changes nothing in the game, or in what's printed when I leave.
10. **Judging.** An answer is judged only by what was public when I gave it. The dice, who was really who, my guesses and later offers make no difference.
11. **Honest odds.** Over many rounds, luck averages about zero for any way of playing that sees only the screen.
12. **Skill.** Reading the customers pays better than accepting or refusing blindly. It needn't beat other ways to play.
13. **Caps Lock.** A capital letter does exactly what its small letter does.
14. **Quitting.** Before the bell, q asks first if I've traded.
15. **Fit.** Every screen fits 80 by 24 with nothing cut off, and in the replay no offer or figure touches its neighbor. The tape is a chart with one column for each offer, so its letters may stand side by side.

## Other rules
### Customers
- The sixth customer is an insider in half of all rounds, and forced or a follower in a quarter each. Two insiders may have seen the same die.
- A customer's needs include a mood for each hour: a point more on the price, a lot more, and a side to take when nothing else decides it.
- An insider values each die that they haven't seen at 3.5. One who isn't keen is lukewarm, and no trade makes them grow.
- A forced customer offers their side at every visit, and the player may refuse them all day. Moods aside, they offer one lot more than at first after any run of passes, and a point better for each of the first two passes in that run. A trade resets both. So the help's "bigger and keener after you PASS" is true against their first offer, and not always against their previous one.
- A follower acts on the public record and their mood alone. They weigh the last three offers by other customers, by their lots, whether or not they were accepted.

### The desk and the results
- On the tape, a capital is a trade. An offer that was passed, or is still waiting, is a small letter.
- Guesses are scored, but earn nothing.
- On the results, "Accepting everything" plays the same deal again with every answer yes.

### The measures
- The fair value and the insider chance are those of someone who knows exactly how rounds are dealt and offers are chosen, and has seen only this round. They're rounded to a tenth and to a whole percent, and an exact half goes to the even digit. A worth uses the rounded fair value.
- The results give Expected, Luck, and the number and cost of the mistakes. Each step of the replay gives the fair value, the insider chance, the worth and any mistake's cost. Amounts have one decimal, and worth, Expected and Luck have a sign unless they're 0.0.

### The replay
- Its board has each offer under its hour, written as it was during trading, with a ✗ after each mistake so far. To make room for the ✗ and a space, it has no sides and no seat numbers.
- The reason for a keen insider's offer ends "You had traded, so they wanted more." if their previous offer was their first or second trade, and this one has more lots. If it was their third or fourth trade, it ends "Past two trades, only moods move them." Otherwise it ends "That was worth paying to trade on."
- On the results, or at a step that isn't a mistake, m opens the replay at the costliest mistake. With no mistakes, and on other screens, m does nothing and isn't listed.

### The score box
- s opens "Score so far" over any phase of a round, and is listed there as "s score". It does nothing in the help, at the question about quitting or in a terminal that's too small.
- The box has the words of the closing lines, without the seed. Until some round's last die has turned, it says "No rounds yet." From a round's bell to its last die, it also says "This round is added after the reveal."
- The key that closes the box does nothing else. q and Ctrl-C work as in the help, so declining to quit goes back to the game and not to the box. Other keys do nothing.

### Waiting and leaving
- The game waits behind the question about quitting. It also waits, even during the reveal, behind the help, behind "Score so far" and in a terminal that's too small. In such a terminal, only q and its question work.
- Ctrl-C never asks before it quits, and exits with 130.
- A round counts once its thirtieth offer is answered, even with no trades. Nothing is saved between sittings.
