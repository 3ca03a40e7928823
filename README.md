# waitspots

This Stet package tells food couriers where to wait. You give it a city as a grid of hexagonal
cells, with the recent orders and the idle couriers. It picks well-separated spots where demand
outruns supply, says how many couriers each could use, and tells each courier where to go. It knows
that rivers and toll roads get in the way, and it doesn't change its advice over tiny differences.

## Place your first couriers
Start in the folder that holds this one, which is called waitspots here. Make an empty program, and
add the package to it.

```sh
stet new couriers tool empty
cd couriers
stet add ../waitspots local/waitspots
```

Put this in src/main.stet, and run it with `stet run`.

```stet
import local/waitspots { Cell, City, IdleCourier, OrderCount, Planner, Spot }

fn at(column: Int, row: Int) -> Cell { Cell { column, row } }

fn main() {
  city = City.new(40, 20)
  orders = [OrderCount { cell: at(10, 10), count: 2 }, OrderCount { cell: at(24, 10), count: 3 }]
  var couriers = [at(10, 10), at(14, 10), at(15, 10), at(0, 0)].map(cell => IdleCourier { cell })

  // Keep the planner, the spots and each courier's last spot from round to round.
  var planner = Planner.new(), spots = List<Spot>()
  plan = planner.dispatch(city, orders, couriers, spots)
  spots = plan.spots
  for number, placing in plan.placings {
    couriers[number].last_spot = placing.spot()
    match placing {
      :sent(spot, steps) => Console.print("Courier {number} is sent to {spot}, {steps} steps away")
      :waiting(spot, steps) => Console.print("Courier {number} waits at {spot}, {steps} steps away")
      :no_spot => Console.print("Courier {number} has no spot")
    }
  }

  for number, spot in spots {
    Console.print("{spot.cell} asks for {spot.couriers}, and still lacks {plan.lacking[number]}")
  }
}
```
```text
Courier 0 waits at (10, 10), 0 steps away
Courier 1 is sent to (10, 10), 4 steps away
Courier 2 is sent to (24, 10), 9 steps away
Courier 3 has no spot
(24, 10) asks for 3, and still lacks 2
(10, 10) asks for 1, and still lacks 0
```

That was one round. Call `dispatch` again as orders come in, and pass back the spots that it last
returned, which are then the *existing* spots. If you only want the spots, call `advise`, which
takes just the couriers' cells. To see a lunch hour drawn as a map, run `stet run demo/main.stet` in
this folder.

**A courier who's waiting rides on to the spot's own cell, so tell them to.** `:waiting` only means
that they're near enough to count for the spot, and it has the steps that are left. If they stop as
soon as they're told it, only about half of their supply counts, and the spot goes on asking for
more. With the defaults, 20 orders get 20 couriers if they ride on, and 40 if they stop.

## Draw your city
Cells are counted from the north-west corner, and odd rows lie half a cell to the east. Barriers run
between cells. A *ride* is the shortest way over open boundaries, and it may start in or pass
through cells where waiting is forbidden. You can change a city between rounds.

| Call | What it does |
|-|-|
| `close_around(is_inside)` | It closes every boundary between a region and the rest |
| `close(cell, direction)`, `open(cell, direction)` | They close or open one boundary, both ways |
| `forbid_waiting(cell)`, `allow_waiting(cell)` | They ban or allow spots. Orders still count |
| `has(cell)`, `can_wait(cell)`, `is_open(cell, direction)` | They read the map |

Try this city in the example. Courier 2 then has no spot, as it's too far to go by the bridge.

```stet
  var city = City.new(40, 20)
  city.close_around(cell => cell.column < 20)  // A river runs from north to south.
  city.open(at(19, 0), :east)                  // It has one bridge.
```

## How it decides
Both calls take settings as an optional last argument, such as `Settings { max_spots: 10 }`.

| Setting | Default | Meaning |
|-|-|-|
| `passes` | 4 | Each pass spreads orders and couriers one cell further |
| `orders_per_courier` | 1 | One courier makes up for this many recent orders, such as 1.5 |
| `max_spots` | 20 | At most this many spots are advised |
| `separation` | 7 | A new spot is a ride of at least this many steps from any other |
| `margin` | 0.25 | A cell needs this much more unmet demand to replace a spot |
| `longest_ride` | 20 | No courier is sent more steps than this, which may be up to 100 |
| `count_at_edge` | false | If it's on, a no-waiting zone's orders are counted at its edge |

At four passes, an order leaves about 0.08 in its own cell, so the default margin is about three
orders. With more passes, lower the margin and raise the separation.

### Where the spots go
1. **Orders and couriers are smoothed.** In each pass, a cell gives an eighth of what it has to each
   neighbor across an open boundary, in whole ten-thousandths of an order. Afterward,
   `planner.heatmap` has each cell's `demand`, `supply` and `unmet` demand.
2. **Peaks are found.** A *peak* has unmet demand, allows waiting, and has no such open neighbor
   with more. Its neighbors don't matter if it's *busy*, which means that its unmet demand is at
   least a quarter of `orders_per_courier`.
3. **The best peaks become spots,** unless they're too near a spot or couldn't use half a courier.
   The *better* cell has more unmet demand, and a tie goes to the first in reading order. An
   existing spot only gives way to one that's better by the margin.
4. **Each spot asks for couriers.** Its *area* is a ride of up to `(separation - 1) / 2` steps, and
   a cell that two could share is the better spot's. It asks for the area's demand less its supply,
   to the nearest courier. That number stands until it's out by over three quarters of a courier.

### Who goes where
A courier in a spot's area already counts for it, and so is never sent to it. `placings` is in the
order of the couriers, and `lacking` in that of the spots. These rules apply in turn:

1. **Those on their way go on.** A courier whose last spot is still advised, and who's outside its
   area but within the longest ride, is sent there again, even from another spot's area. If there
   are more than it asks for, the nearest go on, and then the first listed. Any other last spot is
   ignored.
2. **A spot that asks for nobody can spare some.** Of those who aren't going on, it keeps enough for
   its area's demand, to the nearest courier, with a half rounded up. It also stops before its area
   would be half a courier short, counting a whole courier off the supply for each who's sent out.
3. **The shortest rides fill what's left,** up to the longest ride. A courier is *available* if they
   aren't yet sent, and are in no area or can be spared. Ties go to the earlier spot, and then to
   the first courier listed.
4. **Everyone else** is waiting at the spot whose area they're in, whatever the longest ride is, or
   else has no spot.

### Malls and airports
With `count_at_edge` on, orders in a cell where waiting is forbidden are counted in the cell that
allows it and is the shortest ride away, however long that is. Of equally near cells, the first in
reading order gets them all. The round is then just as if they had been given there. If no ride
leads out, they stay where they are. Couriers are always counted where they are.

### Refusals
A refused call changes nothing. Both calls fail with `:off_grid(cell)` for an order or a courier
outside the city, and with `:overfull(cell)` for over 429,496 orders in a cell, or couriers for that
many. They fail with `:too_many_existing_spots` if they're given more than `max_spots`.

## What's proved
These rules hold for every input, and are proved of the code that really runs.

**Counting and smoothing**
- Each order is counted in the cell that "Malls and airports" says, and no other order is moved.
- Each cell's `demand` and `supply` are exactly what the passes make of the orders and couriers.
- No order or courier is made or lost, and none enters or leaves a region that's closed all round.
- Nothing spreads further than a ride of `passes` steps from the cell where it's counted.

**The spots that `advise` returns**
- No spot is where waiting is forbidden. This one is proved of `dispatch` too.
- There are at most `max_spots`, in different cells and best first, with the heatmap's `unmet`.
- An existing spot that's still allowed only goes in two cases. One is that a spot that's better by
  the margin is nearer than the separation. The other is that the list is full, each new spot is
  better by the margin, and there's a new spot for each one that has gone.
- A new spot is a peak, and the ride to every other spot is at least the separation.
- A peak, or any busy cell that allows waiting, only goes without a spot if its area needs less than
  half a courier, or spots that are as good are too near it or fill the list. Here an existing spot
  gets the margin as a head start.
- Each spot asks for enough couriers to cover its area's demand less its supply, to within half a
  courier at a new spot and three quarters at an existing one. No cell counts for two spots.

**The placings**
- No spot is sent more couriers than it asks for, and what it lacks is its number less those sent.
- A courier is only sent to an advised spot, from outside its area and within the longest ride.
  Anyone else is waiting at the spot whose area they're in, or is in no area and has no spot.
- Each placing's steps are those of the ride to its spot.
- No spot still lacks a courier while one who's available is within the longest ride.
- A courier who's on their way to a spot is sent there again, unless it gets all that it asks for
  from others who had it as their last spot.
- A courier only leaves a spot's area to go on to their last spot, or because they're spared. A spot
  that spares anyone asks for nobody, keeps enough couriers for its demand, and is left at most half
  a courier short, counting a whole courier off its supply for each who's sent out.

**The map and refusals**
- Each change to a city does just what its table says. Only `allow_waiting` lifts a ban, and only
  `open` opens a boundary. For `close_around`, that's proved for this project's own `is_inside`
  functions, and not for yours.
- A call is only refused for a fault that its input really has. It then changes nothing in the city
  or the planner, apart from scratch memory.

The proofs don't show that a call ends, or that it doesn't panic. About 170 indexes and sums are
checked at run time instead, so a slip in one would stop the program, and not give a wrong number.
The claims of Stet's own libraries are taken as given. The package's claims are in waitspots.stet,
city.stet and edges.stet, and most of their terms are in promises.stet and dispatch_promises.stet.

## What's only tested
- `dispatch` gives the same spots as `advise`, which it calls.
- Both refuse every faulty input, and report the first fault.
- No input panics, apart from the two under "Size and speed".
- Ties between cells go as the rules say, whatever the planner's earlier calls were.
- Where existing spots' areas overlap, it's the better spot that gets the orders.
- Of two existing spots that are too near, the worse goes once the other is better by the margin.
- A number of couriers that's already advised stands while it's close enough.
- Orders that are counted at an edge get the same spots and placings as if they were given there.
- The nearest couriers are sent first, and ties between them go as the rules say.
- Asking again with the spots and placings just returned changes neither.
- Over several rounds, couriers who follow the advice behave as this page says.

`stet prove` checks the proofs, and `stet test --scripts` runs the tests. They compare each stage
with a slow, plain version (plain.tests) on generated cities. The scripts in test/ try cities of a
million cells and more, and compare the answers with recorded ones.

## The fine print
The numbers here are for the default settings. [NOTES.md](NOTES.md) has the smaller rules.

### Limits, and what to do about them
- **Orders outside every spot's area get no courier.** That happens when the list is full, at the
  thin edge of a rush, on a slope where no cell is busy, and in the gaps between areas. For example,
  3 orders that are six steps from a spot with 101 are too near it for a spot of their own.
- **Orders deep in a no-waiting zone make no peak,** if they're over `passes` steps from its edge.
  Turn `count_at_edge` on. Without it, 100 orders in the middle of a ban that reaches 2 steps get a
  spot that asks for 59, and none if it reaches 4. With it, both get one that asks for 98.
- **`count_at_edge` can split a zone's orders between edges,** and so now and then lowers what they
  get. Orders in a zone with no way out get no spot either way, and there's no warning.
- **Couriers inside a zone make up for few of its edge's orders, or none,** until they ride out.
  With 100 orders and 100 couriers in the middle of that smaller ban, the edge still asks for 49.
  They can only be sent out if `longest_ride` reaches the edge's spot, so raise it for an airport.
- **A spot can hop between two cells,** if a pack of couriers follows it and pushes the peak ahead
  of them. Use a larger `margin`. With 30 orders and a pack of 30, a spot moves 85 times in 100
  rounds, but never at a margin of 0.5.
- **A spot stays when its demand goes,** and keeps out new ones that aren't better by the margin. So
  20 idle spots can keep the whole list from places with 2 orders each. To be rid of a spot, leave
  it out of those that you pass back.
- **Lowering `max_spots` can get the next call refused,** so pass `spots.first_items(max_spots)`.

### Size and speed
A city's side may have up to 65,000 cells. Two kinds of input overflow, and so panic. One is a
column or a row beyond 10^18, either way, in `Cell.neighbor` or `Cell.distance`. The other is a
spot's area with over two billion full cells.

A city and its planner need about 9 bytes for each cell, which is 38 GB for the largest city. That
grows to 12 bytes with 100 passes, and to between 25 and 75 if most cells are busy, crowded or tied.
While it runs, `dispatch` takes 100 more for each courier, and 10 for each cell, or about 20 if one
area is the whole city. `count_at_edge` takes 12 to 35 for each cell, and 24 for each listed order.

These times are for a round in Greater Jakarta, which is 570 x 570 cells, with 1,000 spots. They're
from four cores of a shared AMD EPYC with AVX-512, and vary by about a fifth. With only AVX2,
`advise` takes up to twice as long. Set `STET_CORES=1` to keep a program to one core, which changes
no answer. To run a bench, write `stet build bench/rounds.stet -o tmp/bench && tmp/bench`.

| Round | Time | Bench |
|-|-:|-|
| `advise`, with 100,000 orders and 50,000 couriers | 0.6 ms | rounds.stet |
| The same on one core | 0.9 ms | rounds.stet |
| `advise`, with nearly every cell busy and no limit on the spots | 3 ms | odd.stet |
| `advise`, with `count_at_edge` on | 8 ms | zones.stet |
| `dispatch` | 20 to 30 ms | dispatch.stet |
| `dispatch`, with a longest ride of 100 | 250 to 400 ms | dispatch.stet |

Keep the planner from round to round, as it reuses its memory and learns which peaks to skip.
Nothing limits `passes` or `separation`, and these inputs are slow:
- **A separation over 16** is searched cell by cell. If couriers outnumber orders, the time grows
  with its square. A quiet hour takes 40 ms at 41, 1 s at 201, and 15 s once an area is the whole
  city. With a rush, or with 0 passes, there are more peaks, and it takes several times as long.
  Existing spots that are much closer together than the separation are slow in the same way.
- **Many spots and long rides** slow `dispatch`, since each spot searches outward until it's full,
  even if there are no couriers. At a longest ride of 100, 6,000 spots take 3 s, and a spot in every
  cell takes 3 minutes.
- **Many passes** take about 0.05 ms each. Smoothing runs at half speed if many cells have over six
  orders, or couriers for that many. A very narrow city costs as much as one that's 32 cells wide.
