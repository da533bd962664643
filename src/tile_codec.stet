// Packs and unpacks one tile: first its holes, and then its heights, in one range-coded stream.
import ./canvas { Canvas }
import ./flood_order
import ./holes
import ./range_coder { Coder, Decoder, Encoder }
import ./row_order
import ./tile { Frame, Tile }

pub type Order = rows | flood

fn code<C: Coder>(edit coder: C, edit canvas: Canvas, order: Order) {
  holes.code(edit coder, edit canvas)
  match order {
    :rows => row_order.code(edit coder, edit canvas)
    :flood => flood_order.code(edit coder, edit canvas)
  }
}

pub data Packed { order: Order, stream: List<u8>, size_by_rows: Size }

// Tries both orders, and keeps the smaller. A tie goes to rows, which are quicker to unpack.
pub fn pack(tile: Tile) -> Packed {
  claim (result.order == :flood) == (encode(tile, :flood).size < encode(tile, :rows).size)
  claim result.stream == encode(tile, result.order)
  claim result.size_by_rows == encode(tile, :rows).size

  // Packing never makes a tile larger than plain row order would.
  claim result.stream.size <= result.size_by_rows

  by_rows = encode(tile, :rows)
  by_flood = encode(tile, :flood)
  size_by_rows = by_rows.size
  if by_flood.size < size_by_rows {
    Packed { order: :flood, stream: by_flood, size_by_rows }
  } else {
    Packed { order: :rows, stream: by_rows, size_by_rows }
  }
}

pub fn encode(tile: Tile, order: Order) -> List<u8> {
  var encoder = Encoder(), canvas = Canvas.of(tile)
  code(edit encoder, edit canvas, order)
  encoder.finish()
}

// Any bytes decode to some tile, so the caller has to compare it with a checksum.
pub fn decode(bytes: [u8], order: Order, frame: Frame) -> Tile {
  var decoder = Decoder(bytes), canvas = Canvas(frame)
  code(edit decoder, edit canvas, order)
  canvas.tile()
}
