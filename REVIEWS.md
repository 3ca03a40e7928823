# Reviews

## 2027-01-07, of fb24a25
**No bug found.**

### What was tried
All of it was from a separate program that added the package, as README.md says to.
- Both of the README's examples print what it shows.
- 5,200 generated rounds of `dispatch`, on four cores or one, were compared with a new model in Go.
  Every heatmap cell, spot, placing and refusal agreed. The cities were up to 2,400 cells wide or
  800 long, with barriers and zones that changed between rounds, and one planner served many. The
  input had ties, full cells, 30,000 orders, both values of `count_at_edge`, and existing spots that
  overlapped, were repeated or were off the grid. Asking again never changed an answer.
- The limits: 65,000 x 4,000 cells and 4,000 x 65,000, the largest separation, margin and list, a
  zone whose way out is 4 million steps long, 400,000 couriers in one cell, and 16 tasks at once.
  Nothing panicked, and the slowest call took 16 s. The full 65,000 x 65,000 needs about 38 GB, and
  wasn't run.
- Shifts of 200 to 1,000 rounds, with fixed orders and couriers who ride where they're sent.

### For the owner to decide
Each of these follows the written rules, but could hurt a user. The first three aren't spelled out
in README.md or NOTES.md. Settings are the defaults, and the city is open, unless it says otherwise.

1. **A courier can be sent back and forth for ever, though the orders never change.** In 40 x 20
   cells, there are 25 orders and a spot at each of (10, 10) and (24, 10), with 25 couriers at the
   first and 24 at the second. One courier is sent the 14 steps to the second. Once they're there,
   the first spot asks for 1, and they're sent back. That made 200 trips in 200 rounds, or 100 in
   1,000 if they ride a step a round. It's the same with 100 orders each, but didn't happen with 20.
   Rule 2 of the placings lets a spot spare a courier whom it then asks for. Should it keep them?
2. **`count_at_edge` can lower what a mall gets.** In 40 x 40 cells, waiting is forbidden within 2
   steps of (20, 20). There are 51 orders there, and 50 next door at (20, 21). With the setting off,
   the one spot asks for 71. With it on, it asks for 51, since the other 50 are counted at an edge
   six steps away, which is too near for a spot and too far for the area. With 5 orders in each of
   the mall's 19 cells, it asks for 49 of the 95, against 48 with the setting off. README.md's table
   only shows orders in a single cell, which get 98 of 100. Should a zone's orders stay together?
3. **Couriers who are beside a zone's orders don't make up for them, with `count_at_edge` on.** Put
   100 orders and 100 couriers in the middle of that mall. With the setting off there's no spot.
   With it on, all 100 are waiting at (18, 17), which still asks for 49, and 49 more are sent from
   elsewhere. In an airport that reaches 20 steps, the spot lacks 98 while all 100 have no spot,
   as its edge is a step beyond the longest ride. Should couriers be counted at the edge too?
4. **A zone that's closed all round gets no spot, and no warning,** even with `count_at_edge` on.
   That mall's 100 orders get none once it's fenced. This is the open question in NOTES.md.
5. **Gaps that the owner has already accepted,** which are still as described:
   - 100 orders six steps from a spot with 101 get no courier.
   - 100 orders with 100 idle couriers in the next cell get a spot that asks for 17 more.
   - A spot that asks for nobody can keep one from orders six steps away: from 2 if its own demand
     has gone, or from 8 if it has 10 orders, and 20 couriers three steps the other way.
   - A quiet hour in Greater Jakarta takes 1 s at a separation of 201, and 16 s at 1,200.

## 2027-01-07, a second review, of e1e5efe
**No bug found.**

### What was tried
All of it was from a separate caller, and aimed at what the review above left out.
- 20,000 generated rounds of `dispatch` were each repeated with the town fenced inside a larger
  city, its orders split and shuffled, and its existing spots shuffled. Some came just after a
  refused call. The answers were the same but for the shift, the totals were exact, and a new
  planner, as after a restart, repeated each answer. Counts and loads were at the limits of 8 and 16
  bits, cells were full, and separations were on both sides of 16.
- 1,000 of those rounds had the same checksum in release, plain, development and `--no-avx512`
  builds, and on 1, 3 and 4 cores. So did 100 as JavaScript.
- `close_around` with a caller's own functions, which the proofs leave out, on 300 maps. The least
  and greatest Ints as cells, last spots and existing spots, and the greatest as a spot's number.
- Times in Greater Jakarta with every cell tied or full, 1,000 passes, and 10 million entries in
  `orders`. Memory for 4,000 x 4,000 cells was 8 bytes a cell, or about 12 with 100 passes.

### For the owner to decide
Each of these follows the written rules, but could hurt a user. Settings are the defaults, and the
city is open, unless it says otherwise.

1. **A wide, busy district gets just one spot, though the list has room.** In 120 x 21 cells, a
   street runs along row 10 from column 10 to 109. With 10 orders in each cell, it gets 14 spots
   that ask for 824. Add orders, so that the counts rise by 1 every five cells from 10 to 29. Those
   1,950 orders get one spot, (106, 10), that asks for 161, and 100 couriers at (50, 0) have no
   spot. Likewise, 3,000 random orders in a mound 31 cells across got one spot for under 500, in
   three tries of three. A slope has no peak, and README.md's list of orders that count for no spot
   only mentions a rush's "thin edge". Should a slope that's far from any spot get one?
2. **A spot gets twice the couriers it needs if they stop once they're told `:waiting`.** In 60 x 21
   cells, there are 20 orders at (20, 10) and 60 couriers at (35, 10). Each rides a step a round
   while they're `:sent`. They stop at the area's rim, where half of their supply lies outside it,
   so 40 end up waiting there. It's 10 for 5 orders, and 201 for 100. If they ride on to the spot's
   cell, the 20 orders get 20. Should README.md say that a waiting courier has to ride on?
3. **A spot can hop between two cells for ever, though the orders never change.** In that city,
   there are 30 orders and 30 couriers, who each ride a step a round to their spot's cell. The spot
   moved in 985 of 1,000 rounds, between (19, 10) and (21, 10). Each move is better by the margin,
   as the couriers push the peak ahead of them. It's the same with 100 of each, but didn't happen
   with 20, or in 160 shifts where the couriers began scattered. Should the margin grow with demand?
4. **Gaps that README.md or NOTES.md names,** at their worst:
   - Once their demand has gone, 20 spots that ask for nobody keep the whole list from 20 other
     places with 2 orders each. With no existing spots, each of those gets a spot that asks for 2.
   - With `max_spots: 1`, 2 orders in a cell that's closed all round, where no courier can ride in,
     take the spot from 20 orders on open ground.
   - `dispatch` searches from every spot even if there are no couriers. In Greater Jakarta, at a
     longest ride of 100, that took 5 s for 7,443 spots, and 173 s with a spot in every cell.
   - A quiet hour at a separation of 201 took 7 s with 0 passes, against 0.5 s with 4.
