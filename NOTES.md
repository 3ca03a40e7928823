# Notes

## Open questions about the spec
None.

## Rules that must always hold
1. Smoothing never makes or loses an order or a courier: both totals are exact.
2. Nothing crosses a river or a toll road, except at a crossing.
3. No courier is sent to wait where waiting is forbidden.
4. A spot that's still allowed is only replaced by one that's better by the margin.
5. A new spot is a peak of unmet demand, and is never nearer to another spot than the separation.
   Any cell that allows waiting, and has a quarter of a courier's unmet demand, is a peak.
6. Two spots never ask for couriers for the same orders.
7. The same orders and couriers never change the advice that they led to.
8. A peak that could use a courier only goes without a spot because of spots that rank as high,
   which are too near it or fill the list. A planner's earlier calls never change its advice.
9. A refused call changes nothing.
10. Only `allow_waiting` lifts a ban, and only `open` opens a boundary.
11. A round that places the couriers has the same advice, and the same refusals, as one that
    doesn't.
12. No spot is sent more couriers than it asks for, or one who's in its area already. Nobody is sent
    across a closed boundary, or further than the longest ride.
13. No spot still lacks a courier while one who's available is within the longest ride.
14. Asking again with the same orders and couriers, and with the spots and placings just returned,
    changes nobody's placing.
15. An order in a cell that allows waiting is never moved. With `count_at_edge` off, no order is.
16. A spot that spares anyone is left at most half a courier short, counting a whole courier off its
    area's supply for each who's sent out of it.

## Other rules that a user would notice
**Spots**
- A spot stays when its demand goes, and asks for 0 couriers. A caller who wants it gone can leave
  it out of the spots that they pass back. Until then it takes up a place in the list, and keeps new
  spots away unless they're better by the margin.
- Spots are compared by the unmet demand in their own cells, and not in their areas. So one that
  asks for 0 can keep out one that needs couriers, or replace it when a bridge opens. And barriers
  keep demand in a cell, so 12 orders on a river bank outrank 20 on open ground.
- Couriers just beside a rush don't cancel it. They push its peak away from them, and part of their
  supply then lies outside the spot's area. With the defaults, 100 orders with 100 idle couriers in
  the next cell get a spot that asks for 17 more.
- Demand that's in no spot's area counts for no spot, and isn't given to the nearest.
- `passes` and `separation` have no limits, however long a huge one takes.
- Separation is measured by the ride, so two spots may face each other across a river.
- Two existing spots that become too near, because a crossing opened or the separation was raised,
  both stay until one is better by the margin.
- A new spot has to be able to use at least half a courier. So a peak gets none if idle couriers
  elsewhere in its area cover its orders, which is likelier the larger the separation is.
- Among equally good cells, the first in reading order wins, from the north-west.
- With a margin of 0, a cell still has to be strictly better to replace a spot.
- One new spot may replace several nearby ones, if it's better than each by the margin.
- If existing spots' areas overlap, the cells that they share are the better spot's, with their
  orders and couriers.
- An existing spot that's off the grid counts as forbidden, and is dropped. One that's listed twice
  comes back once.

**Placings**
- Those on their way go on first. Then the shortest rides fill what's left, from the couriers who
  are in no area or whom a spot that asks for nobody can spare. Everyone else waits, or has no spot.
- A cell that two areas share is outside the worse spot's. So a courier there can be sent to the
  worse spot, even by a ride of 0 steps, and the cell's demand isn't part of what that spot keeps
  couriers for.
- A last spot is just a cell. So a courier who was waiting at a spot, and has since left its area,
  counts as on their way to it.
- A spot's number isn't raised, in that round, for a courier who leaves its area to go on elsewhere.
- An area's supply includes what spreads in from couriers just outside it. That still counts toward
  what its spot can spare, even if they're sent elsewhere in the same round.

**Orders in a no-waiting zone, with `count_at_edge` on**
- They're counted in the cell that allows waiting and is the shortest ride away, however long that
  is. Among equally near cells, the first in reading order gets them all.
- A ride never crosses a closed boundary. So a mall on a river bank is counted on its own bank, or
  over a bridge, even if a cell on the far bank is nearer. If no ride leads to a cell that allows
  waiting, the orders stay where they are, and count for no spot.
- The round is then just as if they had been given there, in the same place in the list. So it's
  that cell that's refused as overfull, even for one count that's too large by itself.
- Couriers aren't moved. So one who's deep in a zone doesn't make up for its orders, and may be sent
  out to its edge.

**Input**
- A cell that's listed twice in the orders has both counts.
- The grid's rim is closed. Closing it again does nothing, and opening it fails with `:off_grid`.
