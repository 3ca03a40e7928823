# Reviews

## 2027-01-07, of fb24a25
**No bug found.**

### What was tried
All of it was from a separate program that added the package, as README.md says to.
- Both of the README's examples print what it shows.
- 5,200 generated rounds of `dispatch`, on four cores or one, were compared with a new model in Go.
  Every heatmap cell, spot, placing and refusal agreed. The cities were up to 2,400 cells wide or
  800 long, with barriers and zones that changed between rounds, and one planner served many. The
  input had ties, full cells, 30,000 orders, both values of `count_at_edge`, and existing spots that
  overlapped, were repeated or were off the grid. Asking again never changed an answer.
- The limits: 65,000 x 4,000 cells and 4,000 x 65,000, the largest separation, margin and list, a
  zone whose way out is 4 million steps long, 400,000 couriers in one cell, and 16 tasks at once.
  Nothing panicked, and the slowest call took 16 s. The full 65,000 x 65,000 needs about 38 GB, and
  wasn't run.
- Shifts of 200 to 1,000 rounds, with fixed orders and couriers who ride where they're sent.

### For the owner to decide
Each of these follows the written rules, but could hurt a user. The first three aren't spelled out
in README.md or NOTES.md. Settings are the defaults, and the city is open, unless it says otherwise.

1. **A courier can be sent back and forth for ever, though the orders never change.** In 40 x 20
   cells, there are 25 orders and a spot at each of (10, 10) and (24, 10), with 25 couriers at the
   first and 24 at the second. One courier is sent the 14 steps to the second. Once they're there,
   the first spot asks for 1, and they're sent back. That made 200 trips in 200 rounds, or 100 in
   1,000 if they ride a step a round. It's the same with 100 orders each, but didn't happen with 20.
   Rule 2 of the placings lets a spot spare a courier whom it then asks for. Should it keep them?
2. **`count_at_edge` can lower what a mall gets.** In 40 x 40 cells, waiting is forbidden within 2
   steps of (20, 20). There are 51 orders there, and 50 next door at (20, 21). With the setting off,
   the one spot asks for 71. With it on, it asks for 51, since the other 50 are counted at an edge
   six steps away, which is too near for a spot and too far for the area. With 5 orders in each of
   the mall's 19 cells, it asks for 49 of the 95, against 48 with the setting off. README.md's table
   only shows orders in a single cell, which get 98 of 100. Should a zone's orders stay together?
3. **Couriers who are beside a zone's orders don't make up for them, with `count_at_edge` on.** Put
   100 orders and 100 couriers in the middle of that mall. With the setting off there's no spot.
   With it on, all 100 are waiting at (18, 17), which still asks for 49, and 49 more are sent from
   elsewhere. In an airport that reaches 20 steps, the spot lacks 98 while all 100 have no spot,
   as its edge is a step beyond the longest ride. Should couriers be counted at the edge too?
4. **A zone that's closed all round gets no spot, and no warning,** even with `count_at_edge` on.
   That mall's 100 orders get none once it's fenced. This is the open question in NOTES.md.
5. **Gaps that the owner has already accepted,** which are still as described:
   - 100 orders six steps from a spot with 101 get no courier.
   - 100 orders with 100 idle couriers in the next cell get a spot that asks for 17 more.
   - A spot that asks for nobody can keep one from orders six steps away: from 2 if its own demand
     has gone, or from 8 if it has 10 orders, and 20 couriers three steps the other way.
   - A quiet hour in Greater Jakarta takes 1 s at a separation of 201, and 16 s at 1,200.
