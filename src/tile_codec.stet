// Packs and unpacks one tile: first its holes, and then its heights, in one range-coded stream.
import ./canvas { Canvas, area, cell_of }
import ./flood_order
import ./holes
import ./lockstep { Pair }
import ./range_coder { Coder, Decoder, Encoder }
import ./row_order
import ./survey { Survey }
import ./tile { Frame, Tile }

part proofs/tile_codec

pub type Order = rows | flood

// Returns the canvas that's in the stream.
fn code<C: Coder>(edit coder: C, survey: Survey, frame: Frame, order: Order) -> Canvas {
  claim result.frame == frame
  claim if coder.is_writing() {
    holes.is_copied(result.surveyed, survey, frame, area) and survey.is_drawn_on(result, area)
  }

  var canvas = Canvas(frame, holes.code(edit coder, survey, frame))
  match order {
    :rows => row_order.code(edit coder, edit canvas, survey)
    :flood => flood_order.code(edit coder, edit canvas, survey)
  }

  canvas
}

pub data Packed { order: Order, stream: List<u8>, size_by_rows: Size }

// Tries both orders, and keeps the smaller. A tie goes to rows, which are quicker to unpack.
pub fn pack(tile: Tile) -> Packed {
  claim (result.order == :flood) == (encode(tile, :flood).size < encode(tile, :rows).size)
  claim result.stream == encode(tile, result.order)
  claim result.size_by_rows == encode(tile, :rows).size

  // Packing never makes a tile larger than plain row order would.
  claim result.stream.size <= result.size_by_rows

  // What's kept unpacks to the same tile.
  claim decode(result.stream, result.order, tile.frame) == tile by {
    every_cell_is_restored(tile, result.order)
  }

  survey = Survey.of(tile)
  by_rows = encode_survey(survey, tile.frame, :rows)
  by_flood = encode_survey(survey, tile.frame, :flood)
  size_by_rows = by_rows.size
  if by_flood.size < size_by_rows {
    Packed { order: :flood, stream: by_flood, size_by_rows }
  } else {
    Packed { order: :rows, stream: by_rows, size_by_rows }
  }
}

pub fn encode(tile: Tile, order: Order) -> List<u8> {
  claim never panics
  claim terminates

  encode_survey(Survey.of(tile), tile.frame, order)
}

fn encode_survey(survey: Survey, frame: Frame, order: Order) -> List<u8> {
  var encoder = Encoder()
  _ = code(edit encoder, survey, frame, order)
  encoder.finish()
}

// Any bytes decode to some tile, so the caller has to compare it with a checksum.
pub fn decode(bytes: [u8], order: Order, frame: Frame) -> Tile {
  claim never panics
  claim terminates
  claim result.frame == frame

  var decoder = Decoder(bytes)
  code(edit decoder, Survey.blank(), frame, order).tile()
}

// Every height and every hole is restored exactly, in either order.
pub proof fn every_cell_is_restored(tile: Tile, order: Order) {
  claim decode(encode(tile, order), order, tile.frame) == tile

  stream = encode(tile, order)
  pair = Pair { encoder: Encoder(), decoder: Decoder(stream), stream }
  reads_back(pair, Survey.of(tile), Survey.blank(), tile.frame, order)
}
