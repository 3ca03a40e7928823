# Notes

## Open questions about the spec
None.

## Rules that must always hold
1. Smoothing never makes or loses an order or a courier: both totals are exact.
2. No order or courier is spread, moved or sent across a river or a toll road, except at a crossing.
3. No courier is sent to wait where waiting is forbidden.
4. A spot that's still allowed is only replaced by one that's better by the margin.
5. A new spot is a peak of unmet demand, and is never nearer to another spot than the separation. A
   peak that could use a courier only goes without a spot because of spots that rank as high, which
   are too near it or fill the list. Any cell that allows waiting, and has a quarter of a courier's
   unmet demand, is a peak.
6. Two spots never ask for couriers for the same orders.
7. Asking again with the same orders and couriers, and with the spots and placings just returned,
   changes neither the advice nor anyone's placing.
8. The advice depends only on the call's input. A planner's earlier calls never change it, and a
   round that places the couriers has the same advice and refusals as one that doesn't.
9. A refused call changes nothing.
10. Only `allow_waiting` lifts a ban, and only `open` opens a boundary.
11. No spot is sent more couriers than it asks for, or one who's in its area already, or one who's
    further away than the longest ride.
12. No spot still lacks a courier while one who's available is within the longest ride.
13. A spot that spares anyone is left at most half a courier short, counting a whole courier off its
    area's supply for each who's sent out of it.
14. An order is only ever moved from a cell where waiting is forbidden, with `count_at_edge` on.

## Other rules that a user would notice
**Spots**
- Spots are compared by the unmet demand in their own cells, and not in their areas. So one that
  asks for 0 can keep out one that needs couriers, or replace it when a bridge opens.
- A cell with closed boundaries keeps more of its demand, and so ranks higher. On a river that runs
  from north to south, the bank's cells have three closed sides and one by turns. With the defaults,
  12 orders in a cell with three outrank 20 on open ground, but in a cell with one they don't.
  In a cell that's closed all round, which no courier can ride into, 2 orders are enough.
- Couriers just beside a rush don't cancel it. They push its peak away from them, and part of their
  supply then lies outside the spot's area. With the defaults, 100 orders with 100 idle couriers in
  the next cell get a spot that asks for 17 more.
- A peak gets no spot if idle couriers anywhere in its area cover its orders, which is likelier the
  larger the separation is.
- Two existing spots that become too near, because a crossing opened or the separation was raised,
  both stay until one is better by the margin.
- With a margin of 0, a cell still has to be strictly better to replace a spot.
- One new spot may replace several nearby ones, if it's better than each by the margin.
- An existing spot that's off the grid counts as forbidden, and is dropped. One that's listed twice
  comes back once, and the number that may stand is that of its last entry.

**Placings**
- A cell that two areas share is outside the worse spot's. So a courier there can be sent to the
  worse spot, even by a ride of 0 steps, and the cell's demand isn't part of what that spot keeps
  couriers for.
- A last spot is just a cell. So a courier who was waiting at a spot, and has since left its area,
  counts as on their way to it.
- A spot's number isn't raised, in that round, for a courier who leaves its area to go on elsewhere.
- An area's supply includes what spreads in from couriers just outside it. That still counts toward
  what its spot can spare, even if they're sent elsewhere in the same round.

**Input**
- A cell that's listed twice in the orders has both counts.
- Of several faults, too many existing spots is the one that's reported, then the first in the
  orders, and then the first in the couriers. An order that's counted at an edge keeps its place in
  the list, and it's the edge that's refused as overfull, even for one count that's too large.
- The grid's rim is closed. Closing it again does nothing, and opening it fails with `:off_grid`.
