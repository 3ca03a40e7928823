# Notes

## Open questions about the spec
- **Does a spot go away when its demand does?** The spec only lets an allowed spot go for a better
  one, so it stays in the advice, and asks for 0 couriers. A caller who wants it gone can leave it
  out of the spots that they pass back. Until then it takes up a place in the list, and keeps new
  spots away unless they're better by the margin.
- **Should a spot that needs nobody outrank one that needs couriers?** We compare the unmet demand
  in a spot's own cell, and not in its area. So an existing spot with 10 orders and 20 idle couriers
  three steps away asks for 0, and still keeps a spot from 8 orders six steps the other way. It can
  even replace an existing one when a bridge opens. And barriers keep demand in a cell, so 12 orders
  on a river bank outrank 20 on open ground. The alternative is to compare areas.
- **Should couriers just beside a rush cancel it?** They push its peak away from them, and part of
  their supply then lies outside the spot's area. With the defaults, 100 orders with 100 idle
  couriers in the next cell get a spot that asks for 17 more. The alternative is to count the
  couriers and orders in an area before smoothing.
- **Should every order count for some spot?** An area only reaches half the separation, so some
  don't. With the defaults, 100 orders six steps from a spot with 101 get no courier. Nor do orders
  that are over `passes` steps from any cell that allows waiting, as in an airport. The alternative
  is to give each order to the nearest spot.
- **Should `passes` and `separation` have limits?** The spec gives none, so we accept any, though a
  huge one keeps `advise` busy for minutes or far longer. README.md has the times.
- **Is separation measured in a straight line?** We measure the ride, which goes round rivers and
  toll roads. So two spots may face each other across a river, as they serve different orders.
- **What if two existing spots become too close,** because a crossing opened or the separation was
  raised? The spec's promise about existing spots wins: both stay until one is better by the margin.

## Rules that must always hold
1. Smoothing never makes or loses an order or a courier: both totals are exact.
2. Nothing crosses a river or a toll road, except at a crossing.
3. No courier is sent to wait where waiting is forbidden.
4. A spot that's still allowed is only replaced by one that's better by the margin.
5. A new spot is a peak of unmet demand, and is never nearer to another spot than the separation.
6. Two spots never ask for couriers for the same orders.
7. The same orders and couriers never change the advice that they led to.
8. A peak that could use a courier only goes without a spot because of spots that rank as high,
   which are too near it or fill the list. A planner's earlier calls never change its advice.
9. A refused call changes nothing.
10. Only `allow_waiting` lifts a ban, and only `open` opens a boundary.

## Other rules that a user would notice
- A new spot has to be able to use at least half a courier. So a peak gets none if idle couriers
  elsewhere in its area cover its orders, which is likelier the larger the separation is.
- Among equally good cells, the first in reading order wins, from the north-west.
- With a margin of 0, a cell still has to be strictly better to replace a spot.
- One new spot may replace several nearby ones, if it's better than each by the margin.
- If existing spots' areas overlap, the orders that they share go to the better spot.
- An existing spot that's off the grid counts as forbidden, and is dropped. One that's listed twice
  comes back once.
- A cell that's listed twice in the orders has both counts.
- The grid's rim is closed. Closing it again does nothing, and opening it fails with `:off_grid`.
