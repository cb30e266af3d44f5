// The narrowest place in the ice between some cells and the glacier, found as a minimum cut.
import graph
import ./grid { Cell, cell_count, cells_where, column_of, columns, neighbors }
import ./ice { Ice }

const widest_bridge = 6

// A cell costs this much to cut, and one more for each icy neighbor. So the fewest cells win, and
// among those, the ones that stand most in the open.
const cell_cost: u32 = 100
const too_costly: u32 = (widest_bridge + 1) * cell_cost

// Each cell is two nodes, and cutting the edge between them is licking it away.
fn entry_of(cell: Cell) -> Int { 2 * cell }

fn exit_of(cell: Cell) -> Int { 2 * cell + 1 }

const source = 2 * cell_count
const sleeper = source + 1
const glacier = source + 2

// The fewest cells whose loss would part all of `held` from the glacier, if that's only a few.
pub fn narrow_bridge(ice: Ice, held: [Cell]) -> List<Cell> {
  claim every cell in result { ice.covers(cell) }

  // The first edge stops the search as soon as the ice is known to be wide.
  var edges: List<(Int, Int, u32)> = [(source, sleeper, too_costly)]
  for cell in held { edges.push((sleeper, entry_of(cell), too_costly)) }
  for cell in cells_where(cell => ice.covers(cell)) {
    icy = neighbors(cell).filter(next => ice.covers(next))
    edges.push((entry_of(cell), exit_of(cell), cell_cost + u32(icy.size)))
    for next in icy { edges.push((exit_of(cell), entry_of(next), too_costly)) }
    if column_of(cell) == columns - 1 { edges.push((exit_of(cell), glacier, too_costly)) }
  }

  network = graph.Network.from_edges(glacier + 1, edges.map(((from, to, _)) => (from, to)))
    else panic("an edge has no node")
  flow = network.max_flow(source, glacier, edges.map(((_, _, cost)) => cost))
  if flow.total >= too_costly { return [] }
  cells_where(cell => {
    ice.covers(cell)
      and flow.is_source_side[entry_of(cell)]
      and not flow.is_source_side[exit_of(cell)]
  })
}
