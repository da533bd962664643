// Packs and unpacks one tile: first its holes, and then its heights, in one range-coded stream.
import ./canvas { Canvas }
import ./holes
import ./range_coder { Coder, Decoder, Encoder }
import ./row_order
import ./tile { Frame, Tile }

pub type Order = rows

fn code<C: Coder>(edit coder: C, edit canvas: Canvas, order: Order) {
  holes.code(edit coder, edit canvas)
  match order {
    :rows => row_order.code(edit coder, edit canvas)
  }
}

pub fn encode(tile: Tile, order: Order) -> List<u8> {
  var encoder = Encoder(), canvas = Canvas.of(tile)
  code(edit encoder, edit canvas, order)
  encoder.finish()
}

// Any bytes decode to some tile, so the caller has to compare it with a checksum.
pub fn decode(bytes: [u8], order: Order, frame: Frame) -> Tile {
  var decoder = Decoder(bytes), canvas = Canvas(frame)
  code(edit decoder, edit canvas, order)
  canvas.tile()
}
