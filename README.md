# Why Are They Selling

A trading game for the terminal. Six dice are hidden, and at the closing bell each lot is worth their total, which is 21 on average. Six customers each come to your desk five times, and you accept their offer or pass. Someone selling at 19 looks like a gift, but why are they selling?

| Kind | How many | What drives them | Their tell |
|-|-|-|-|
| Insider | 2 or 3 | They've seen 3 or 4 dice | If keen, comes back bigger after a trade, and shrugs off a pass |
| Forced | 2 or 3 | They must buy, or must sell, whatever the price | Comes back bigger and keener after a pass |
| Follower | 1 or 2 | The last three offers | Changes sides with the crowd |

A board records every offer. After the reveal you see who knew what and what you earned from each kind, and a replay gives the reason for each offer.

## Running it
It needs a terminal of at least 80 by 24.

    stet build
    tmp/main             # fresh deals
    tmp/main --seed 7    # the same deals each time

| Key | What it does |
|-|-|
| y, n | Accept or pass |
| 1 to 6 | Note your guess at that customer's kind |
| Space | Close the help, or reveal the dice after the bell |
| r | Open or close the replay. Left, Right, Home and End move through it |
| Enter | Start the next round, from the results |
| ?, q | Help, quit |

## What's proved
These hold for every call that returns. Ranges and overflow are checked at run time.
- The dice, and who saw which, never change during a round. There's a new deal only after the results.
- Given the same public record, a customer makes the same offer whatever the dice that they haven't seen, and whoever the other customers really are.
- Your profit is exactly the sum of each trade's gain or loss against the true total, and the earnings from the three kinds add up to it.
- An answer records exactly the offer that was waiting, and leaves the earlier record alone. A pass gains and loses nothing.
- An insider only offers a price that they expect to win on. A forced customer always offers their own side, at a price that's better for you than 21.
- A round gives out its outcome only once all thirty offers have been answered.

## What's only tested
- The keys and everything on the screen, including that it shows those numbers, credits each trade to the right customer, and gives nothing away before the reveal.
- That the dice are fair, the mix of customers, their tells, and the bank across rounds.
- That skill pays. Over 300 rounds, a robot that accepts everything loses. One that reads the tells makes over 50 a round, more than twice as much as any of three rules of thumb.

## The code
| In src/ | What it has |
|-|-|
| dice, book | The dice, the public record and the accounts |
| customer, deal | How offers are chosen, and all that chance decides |
| round, outcome | A round with its secrets kept, and one with them revealed |
| app | The phases, the guesses and the bank |
| view, `*_view`, look | The keys and the layout, each panel, and their shared styles |
| main | The command line and the terminal |
