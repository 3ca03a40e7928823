// Why adding up what a search has found, a band at a time, gives an area's shortfall.

part of coverage

// Demand less supply in those of the cells that are in some rows, and aren't served.
spec fn unserved_in(
  city: City,
  heatmap: Heatmap,
  is_served: [Bool],
  cells: [Cell],
  start: Int,
  end: Int,
) -> Int {
  cells.sum(cell => if start <= cell.row < end and not is_marked(city, is_served, cell) {
    heatmap.shortfall_at(cell.column, cell.row)
  } else {
    0
  })
}

proof fn found_adds_up(
  city: City,
  heatmap: Heatmap,
  is_served: [Bool],
  found: [Cell],
  cell: Cell,
  reach: Int,
  spots: [Cell],
) {
  require marks_near(city, is_served, spots, reach), found.all_distinct(other => other)
  require every other in found { city.has(other) },
    every other: Cell { found.has(other) == city.is_within(cell, reach, other) }
  claim unserved_in(city, heatmap, is_served, found, 0, city.layout.rows)
    == heatmap.shortfall_around(city, cell, reach, spots)

  listed_total(
    city,
    found,
    other => is_in_share(city, cell, reach, spots, other),
    (column, row) => heatmap.shortfall_at(column, row),
  )
}
