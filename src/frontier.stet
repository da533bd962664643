// The known cells that the water hasn't yet spread from, lowest first.
import ./canvas { Cell }

const cell_bits = 17

// Cells of equal height go in row order. No two cells have the same rank, so the order that they
// come out in doesn't depend on how they went in, or on how the heap is arranged.
fn rank(height: i32, cell: Cell) -> Int {
  claim cell_of(result) == cell

  Int(height) * (1 << cell_bits) + cell
}

fn cell_of(rank: Int) -> Int { rank & ((1 << cell_bits) - 1) }

pub proof fn lower_cells_rank_first(a: Cell, a_height: i32, b: Cell, b_height: i32) {
  claim (rank(a_height, a) < rank(b_height, b))
    == (a_height < b_height or (a_height == b_height and a < b))
}

pub type Frontier { ranks: Heap<Int> }

pub fn Frontier.new() -> Frontier { Frontier { ranks: Heap() } }

pub inline fn Frontier.add(edit self, height: i32, cell: Cell) {
  @ranks.push(rank(height, cell), (a, b) => a < b)
}

pub inline fn Frontier.take_lowest(edit self) -> Cell? {
  Cell(cell_of(try @ranks.pop((a, b) => a < b)))
}
