# waitspots

A Stet package that tells food couriers where to wait. It smooths recent orders and idle couriers
over a hexagonal grid, without crossing rivers or toll roads, and picks well-separated peaks of
unmet demand. It says how many couriers each spot could use, and ignores tiny differences. It can
also tell each courier which spot to go to.

Add it to a program with `stet add DIR local/waitspots`, where DIR is this folder.

```stet
import local/waitspots { Cell, City, OrderCount, Planner, Settings, Spot }

fn main() {
  var city = City.new(30, 20)
  city.close_around(cell => cell.column < 15)  // A river, from north to south.
  city.open(Cell { column: 14, row: 18 }, :east)  // A bridge.
  city.forbid_waiting(Cell { column: 5, row: 5 })

  orders = [
    OrderCount { cell: Cell { column: 5, row: 5 }, count: 12 },
    OrderCount { cell: Cell { column: 16, row: 4 }, count: 6 },
  ]

  couriers = [Cell { column: 14, row: 4 }, Cell { column: 6, row: 5 }]

  // Keep the planner and the spots, and repeat this call as orders come in.
  var planner = Planner.new(), spots = List<Spot>()
  spots = planner.advise(city, orders, couriers, spots, Settings { max_spots: 10 })
  for spot in spots { Console.print("{spot.cell} could use {spot.couriers} more couriers") }
}
```
```text
(15, 4) could use 6 more couriers
(4, 5) could use 10 more couriers
```

The demo draws a lunch hour as a map: `stet run demo/main.stet`.

## The city
Cells are counted from the north-west corner, and odd rows lie half a cell to the east. A side may
have up to 65,000 cells. Barriers run between cells, and a city can be changed between rounds.

| Call | What it does |
|-|-|
| `close_around(is_inside)` | Closes every boundary of a region, which draws a river with no gaps |
| `close(cell, direction)`, `open(cell, direction)` | Closes or opens one boundary, both ways |
| `forbid_waiting(cell)`, `allow_waiting(cell)` | Bans or allows spots there. Its orders still count |
| `has(cell)`, `can_wait(cell)`, `is_open(cell, direction)` | Read the map |

## The advice
`advise` takes the spots that are in force, and returns the next ones, best first. Afterward,
`planner.heatmap` has each cell's smoothed `demand`, `supply` and `unmet` demand, in orders.

1. **Smoothing.** In each pass, a cell gives an eighth of what it has to each neighbor across an
   open boundary. It counts in whole ten-thousandths of an order, so the totals stay exact.
2. **Peaks.** A peak has unmet demand, allows waiting, and has no such open neighbor with more. A
   *busy* cell that allows waiting is a peak too, whatever its neighbors have. That's one whose
   unmet demand is at least a quarter of `orders_per_courier`, with no rounding. So a wide district
   gets spots all over it.
3. **Spots.** The best peaks are taken, skipping any that's too short a ride from a spot or couldn't
   use a courier. An existing spot only gives way to one that's better by the margin.
4. **Couriers.** A spot's area is a ride of up to `(separation - 1) / 2` steps. It asks for the
   area's demand less its supply, to the nearest courier. That number then stands until it's out by
   more than three quarters of a courier.

| Setting | Default | Meaning |
|-|-|-|
| `passes` | 4 | Each spreads orders and couriers one cell further |
| `orders_per_courier` | 1 | How many recent orders one courier makes up for, such as 1.5 |
| `max_spots` | 20 | The most spots to advise |
| `separation` | 7 | The shortest ride from a new spot to any other, in steps |
| `margin` | 0.25 | How much more unmet demand, in its own cell, it takes to replace a spot |
| `longest_ride` | 20 | The furthest that `dispatch` sends a courier, from 0 to 100 steps |
| `count_at_edge` | false | Whether a no-waiting zone's orders are counted at its edge |

At four passes, an order leaves about 0.08 in its own cell, so the default margin is about three
orders. With more passes, lower the margin, and raise the separation so that a spot's area still
holds most of the orders that made its peak.

**Malls and airports.** With `count_at_edge: true`, orders in a cell where waiting is forbidden are
counted in the nearest cell that allows it, before smoothing. Nearness is by the ride, however long,
so it never crosses a closed boundary. Among equally near cells, the first in reading order gets
them all. The round is then just as if they had been given in that cell: the heatmap, the advice,
the placings and the limit on a cell's orders. Other orders, and all couriers, are counted where
they are. Each round goes by the city as it then is. With the other defaults, 100 orders get:

| In the middle of a ban that reaches | With the setting off | With it on |
|-|-|-|
| 2 steps | A spot that asks for 59 | A spot that asks for 98 |
| 4 steps | No spot | A spot that asks for 98 |

**Some orders count for no spot.** A spot only counts the smoothed demand that lies in its area, and
nobody is asked for the rest, though it's still in the heatmap. That leaves out:
- **Orders that are outside a spot's area, but too near it for a spot of their own.** Areas don't
  fill the space between spots. With the defaults, 3 orders six steps from a spot with 101 get no
  courier. But 100 orders there make the cells beyond them busy, and one of those asks for 93.
- **Thin demand on a slope,** where no cell is busy and each has a neighbor with more.
- **Orders deep in a no-waiting zone, unless `count_at_edge` is on.** If they're over `passes` steps
  from any cell that allows waiting, they make no peak, and only count as far as another spot's area
  reaches.
- **Orders in a zone with no way out,** from which no ride leads to a cell that allows waiting. They
  stay where they are, even with `count_at_edge` on.
- **Orders whose peak gets no spot,** as when the list is full, and the thin edge of a rush that
  smoothing has spread beyond its spot's area.

`advise` fails, and changes nothing, with `:off_grid(cell)` for an order or a courier outside the
city, `:overfull(cell)` for over 429,496 orders in a cell or couriers for that many, and
`:too_many_existing_spots` if it's given more than `max_spots`. After lowering that limit, pass
`spots.first_items(max_spots)`.

## Who goes where
If everyone rides to the nearest spot, some spots are mobbed and others stay empty. So call
`dispatch` in place of `advise`. It gives the same advice, and also a placing for each courier.

```stet
import local/waitspots { Cell, City, IdleCourier, OrderCount, Planner, Spot }

fn at(column: Int, row: Int) -> Cell { Cell { column, row } }

fn main() {
  city = City.new(40, 20)
  orders = [OrderCount { cell: at(10, 10), count: 2 }, OrderCount { cell: at(24, 10), count: 3 }]
  var couriers = [at(10, 10), at(14, 10), at(15, 10), at(0, 0)].map(cell => IdleCourier { cell })

  // Keep the planner, the spots and each courier's last spot from round to round.
  var planner = Planner.new(), spots = List<Spot>()
  plan = planner.dispatch(city, orders, couriers, spots)
  spots = plan.spots
  for number, placing in plan.placings {
    couriers[number].last_spot = placing.spot()
    match placing {
      :sent(spot, steps) => Console.print("Courier {number} is sent to {spot}, {steps} steps away")
      :waiting(spot, _) => Console.print("Courier {number} is waiting at {spot}")
      :no_spot => Console.print("Courier {number} has no spot")
    }
  }

  for number, spot in spots { Console.print("{spot.cell} still lacks {plan.lacking[number]}") }
}
```
```text
Courier 0 is waiting at (10, 10)
Courier 1 is sent to (10, 10), 4 steps away
Courier 2 is sent to (24, 10), 9 steps away
Courier 3 has no spot
(24, 10) still lacks 2
(10, 10) still lacks 0
```

`placings` is in the order of the couriers, and `lacking` in that of the spots. A ride is the
shortest way over open boundaries, and may start in or pass through cells where waiting is
forbidden. A courier in a spot's area already counts for it, and so is never sent to it. Where areas
overlap, a cell is the better spot's. The rules apply in this order:

1. **Those on their way go on.** A courier whose last spot is still advised, and who's outside its
   area but within the longest ride, is sent there again, even from another spot's area. If there
   are more than its number, the nearest go on, and then the first listed. Any other last spot is
   ignored.
2. **A spot that asks for nobody can spare some.** Of the couriers in its area who aren't going on,
   it keeps enough for the area's smoothed demand, to the nearest courier, with a half rounded up.
   Nor does it spare more than the area's smoothed supply less that demand, to the nearest courier,
   with a half rounded down, and less those in the area who are going on. So sparing leaves it at
   most half a courier short.
3. **The shortest rides fill what's left,** up to the longest ride. A courier is available if they
   aren't yet sent, and are in no area or in one whose spot can still spare one. Ties go to the
   earlier spot, and then to the first courier listed.
4. **Everyone else** is waiting at the spot whose area they're in, whatever the longest ride is, or
   else has no spot.

`dispatch` fails for the same faults as `advise`, and then changes nothing.

**A courier who's waiting rides on to the spot's own cell,** so tell them to. `:waiting` only means
that they're in its area, and has the steps that are left. At the area's rim, smoothing carries
about half of their supply outside it, so the spot goes on asking for more. With the defaults, 20
orders get 20 couriers if they ride on, and 40 if they stop once they're told that they're waiting.
Likewise, couriers inside a no-waiting zone make up for few of its edge's orders, or none, until
they ride out.

**A spot can hop between two cells every round,** if a pack of couriers follows it. They push the
peak ahead of them, so each move is better by the margin. Use a larger `margin` where spots are that
busy. With 30 orders and a pack of 30 couriers, a spot moves 85 times in 100 rounds at the default,
and never at 0.5.

## Speed
`advise` uses several cores: four for a city the size of Greater Jakarta, and more for a larger one.
Set `STET_CORES=1` to keep a program to one. The advice is the same on any number.

These are the times for one round in Greater Jakarta, which is 570 x 570 cells of 150 m, with
100,000 orders, 50,000 couriers and 1,000 spots. They're from a shared AMD EPYC, and vary by about
a fifth. To measure them, run `stet build bench/rounds.stet -o tmp/bench && tmp/bench`.

| Settings | 4 cores, AVX-512 | 4 cores, AVX2 | 1 core, AVX-512 |
|-|-:|-:|-:|
| The defaults | 0.6 ms | 1.0 ms | 0.9 ms |
| 12 passes and a separation of 13 | 0.85 ms | 1.6 ms | 1.4 ms |

With an order for each cell, 185 x 185 cells take 0.1 ms, and 2,000 x 2,000 take 12 ms
(bench/main.stet). bench/odd.stet times unusual inputs. These are the slow ones:
- **Many busy cells** all have to be ranked in a planner's first round, and whenever the list
  doesn't fill. A lunch rush then takes 1 to 2 ms. If nearly every cell is busy, it's 3 to 4 ms, or
  5 to 7 ms with AVX2.
- **A separation over 16** is searched cell by cell on one core. At 41, a busy round takes 7 ms.
  If couriers outnumber orders, nearly every peak's area is searched, and the time grows with the
  square of the separation. A quiet hour takes 40 ms at 41, 1 s at 201, and 15 s once an area is the
  whole city. A rush has more peaks, and with that many couriers takes 90 ms, 5 s and 85 s. Existing
  spots that are much closer together than the separation are slow in the same way.
- **Many cells with over six orders** each, or couriers for that many, are smoothed at half speed.
- **A very narrow city** costs as much as one that's 32 cells wide.
- **Many passes** take about 0.05 ms each, and nothing limits how many you may ask for.

Keep the planner from round to round, as it reuses its memory and learns which peaks to skip. It
takes about 5 MB for Greater Jakarta. A city and its planner need about 9 bytes for each cell. If
most cells are busy or crowded, or tie with their neighbors, that grows to between 25 and 75.

With `count_at_edge` on, each round first finds the edges, on one core. A round of advice for
Greater Jakarta then takes 8 ms, with a tenth of its cells in malls and an airport 41 cells across
(bench/zones.stet). It takes 11 ms if only one cell allows waiting. The time grows with the city's
cells, to between 5 and 9 s for 15,000 x 15,000. While it runs, a call takes 24 more bytes for each
entry in `orders`, and 12 for each cell, or about 35 if nearly every cell is just inside a zone.

`dispatch` places the couriers on one core. These are its times for the same Greater Jakarta
(bench/dispatch.stet). In a first round nobody has a last spot, and in a later one nine in ten
couriers pass theirs back.

| Longest ride | A first round | A later round | With only 100 couriers |
|-|-:|-:|-:|
| 20, the default | 32 ms | 22 ms | 20 ms |
| 100 | 330 ms | 250 ms | 400 ms |

Each spot searches outward until it's full, so the time grows with the number of spots, and with the
square of the longest ride. On 2,000 x 2,000 cells with two million couriers and 10,000 spots, it's
1 s at the default and 10 s at 100. While it runs, a call takes about 10 more bytes for each cell,
and 100 for each courier.

## What's proved
These rules hold for every input, and are proved of the code that really runs. A ride is always the
shortest way over open boundaries.

**Where orders are counted**
- With `count_at_edge` off, no order is moved.
- With it on, an order in a cell where waiting is forbidden is counted in the cell that allows
  waiting and is the shortest ride away. A tie goes to the first in reading order. If no ride leads
  to such a cell, the order stays. No other order is moved.

**Smoothing**
- Each cell's `demand` and `supply` are exactly what the passes make of the couriers, and of the
  orders in the cells where they're counted.
- No order or courier is made or lost. None enters or leaves a region that's closed all round,
  either by smoothing or by being counted at an edge.
- Nothing spreads further than a ride of `passes` steps from the cell where it's counted.

**The advice.** These are proved of `advise`. Of the spots that `dispatch` returns, it's only proved
that they allow waiting, and it's tested that they're the same as those of `advise`. "Better" always
means more unmet demand in the spot's own cell.
- No spot is where waiting is forbidden.
- There are at most `max_spots` spots, in different cells and best first. Each one's `unmet` is the
  heatmap's.
- An existing spot that's still allowed only goes in two cases. One is that a spot that's better by
  the margin is a shorter ride away than the separation. The other is that the list is full, each
  of its new spots is better by the margin, and there's a new spot for each one that has gone.
- A new spot is a peak, and the ride to every other spot is at least the separation.
- A peak only goes without a spot if its area needs less than half a courier, or a spot that's as
  good is nearer than the separation, or the list is full of spots that are as good. Here an
  existing spot gets the margin as a head start. The planner's earlier calls don't affect this rule.
- A busy cell that allows waiting only goes without a spot for those same reasons.
- Each spot asks for enough couriers to cover its area's demand less its supply, if that's above 0.
  The number is out by at most half a courier at a new spot, and three quarters at an existing one.
  No cell counts for two spots.

**Placings**
- No spot is sent more couriers than it asks for, and what it lacks is its number less those sent.
- A courier is only sent to an advised spot, from outside its area and within the longest ride.
  Anyone else is waiting at the spot whose area they're in, or is in no area and has no spot.
- Each placing's steps are those of the ride to its spot.
- No spot still lacks a courier while one who's available is within the longest ride.
- A courier who's on their way to a spot is sent there again, unless it gets all that it asks for
  from others who had it as their last spot.
- A courier only leaves a spot's area to go on to their last spot, or because that area can spare
  them. Then its spot asks for nobody, and keeps enough couriers for its demand in this round.
- A spot that spares anyone is left at most half a courier short, counting a whole courier off its
  area's supply for each who's sent out of it.

**The map**
- Only `allow_waiting` lifts a ban, and only `open` opens a boundary.
- Each change does just what the table under "The city" says.
- For `close_around`, both are only proved for the `is_inside` functions that this project itself
  uses, and not for yours.

**Refusals**
- A call is only refused for a fault that its input really has.
- A refused call changes nothing in the city or the planner, apart from scratch memory.

The claims are on `Planner.advise` and `Planner.dispatch`, and in city.stet and edges.stet. Their
terms are defined in promises.stet, dispatch_promises.stet and spreading.stet, and at the ends of
heatmap.stet and edges.stet. The longer proofs are in proofs/.

## Where the proofs stop
They don't show that a call ends, or that it doesn't panic. About 160 indexes and sums are checked
at run time instead, so a slip in one of those would stop the program, and not give a wrong number.
The proofs take the claims of Stet's own libraries as given, such as that a sort sorts, and that a
loop on several cores has a plain loop's result.

Two kinds of input can overflow, and so panic. One is a column or a row beyond 10^18, either way, in
`Cell.neighbor` or `Cell.distance`. The other is a spot's area with over two billion full cells.

## What's only tested
- No other input panics, even with full cells, the longest city and the largest settings.
- `advise` and `dispatch` refuse every faulty input, and report the first fault.
- Ties go to the first cell in reading order, whatever the planner's earlier calls were.
- Where existing spots' areas overlap, it's the better spot that gets the orders.
- Of two existing spots that are too near, the worse goes once the other is better by the margin.
- A number of couriers that's already advised stands while it's close enough.
- The same input never changes the advice that it led to.
- With `count_at_edge` on, the advice and the placings are those for the same orders given at the
  edges. That the heatmap is the same is proved.
- `dispatch` gives the same advice as `advise`, which it calls.
- The nearest couriers are sent first, and ties go to the earlier spot and then the earlier courier.
- Asking again with the spots and placings just returned changes nobody's placing.
- What happens over several rounds, as couriers follow the advice.

The tests compare each stage with a slow, plain version (plain.tests) on generated cities, and check
the rules directly (rules.tests, shifts.tests and zones.tests). Five scripts run the built package
on several cores. Three check the advice, the placings and the edges on a million cells, one fills
17 million cells to their limit, and one compares the answers with recorded ones. Those are the
first, untuned version's heatmaps and refusals, and the plain version's advice.
