// Packs and unpacks one tile: first its holes, and then its heights, in one range-coded stream.
import ./canvas { Canvas, Mask, area, cell_of, is_inside, stays_inside }
import ./change { Change }
import ./flood_order
import ./holes
import ./lockstep { Pair, bit_agrees, bit_coded }
import ./odds { BitOdds }
import ./range_coder { Coder, Decoder, Encoder, goes_on_from }
import ./row_order
import ./survey { Survey }
import ./tile { Frame, Tile }

part proofs/tile_codec

pub type Order = rows | flood

// Returns the canvas that's in the stream.
fn code<C: Coder>(edit coder: C, survey: Survey, frame: Frame, order: Order) -> Canvas {
  claim result.frame == frame
  claim if coder.is_writing() {
    holes.is_copied(result.surveyed, survey, frame, area) and survey.is_drawn_on(result, area)
  }

  surveyed = holes.code(edit coder, survey, frame)
  code_heights(edit coder, survey, surveyed, frame, order)
}

// Returns the canvases of the old ground and the new.
//
// A tile that's the same as its base has only true bits and zeros to code. Each of those is at the
// very start of the coder's range, so in row order its stream is empty.
fn code_change<C: Coder>(
  edit coder: C,
  layers: Change,
  base: Survey,
  frame: Frame,
  order: Order,
) -> (Canvas, Canvas) {
  proved require stays_inside(base.surveyed, frame)
  claim result.1.frame == frame
  claim if coder.is_writing() {
    layers.old_ground.is_drawn_on(result.0, area)
      and layers.new_ground.is_drawn_on(result.1, area)
      and every at in 0..area {
        if is_inside(frame, at) {
          result.0.surveyed[at] == (layers.is_surveyed(base, at) and base.surveyed[at])
            and result.1.surveyed[at] == (layers.is_surveyed(base, at) and not base.surveyed[at])
        }
      }
  }

  var odds = BitOdds()
  is_relative = coder.bit(edit odds, layers.is_relative)
  outline = holes.code(edit coder, layers.outline, frame)
  surveyed = if is_relative { change.flipped(outline, base) } else { outline }
  (in_base, not_in_base) = change.split(surveyed, base)
  old_ground = code_heights(edit coder, layers.old_ground, in_base, frame, order)
  new_ground = code_heights(edit coder, layers.new_ground, not_in_base, frame, order)
  (old_ground, new_ground)
}

fn code_heights<C: Coder>(
  edit coder: C,
  survey: Survey,
  take surveyed: Mask,
  frame: Frame,
  order: Order,
) -> Canvas {
  proved require stays_inside(surveyed, frame)
  claim goes_on_from(coder, old coder)
  claim result.frame == frame, result.surveyed == old surveyed
  claim if coder.is_writing() { survey.is_drawn_on(result, area) }

  var canvas = Canvas(frame, surveyed)
  match order {
    :rows => row_order.code(edit coder, edit canvas, survey)
    :flood => flood_order.code(edit coder, edit canvas, survey)
  }

  canvas
}

pub data Packed {
  order: Order,
  uses_base: Bool,
  stream: List<u8>,
  size_by_rows: Size,  // of the tile's stream alone, in row order
  size_alone: Size,    // and in its smaller order
}

// Tries the tile alone and with its base, and keeps the smaller. A tie goes to the tile alone.
pub fn pack(tile: Tile, base: Tile? = none) -> Packed {
  require suits(base, tile.frame)
  spec used = if result.uses_base { base } else { none }
  claim result.size_by_rows == encode(tile, :rows).size
  claim result.size_alone == min(encode(tile, :rows).size, encode(tile, :flood).size)
  claim result.uses_base
    == (min(encode(tile, :rows, base).size, encode(tile, :flood, base).size) < result.size_alone)
  claim (result.order == :flood)
    == (encode(tile, :flood, used).size < encode(tile, :rows, used).size)
  claim result.stream == encode(tile, result.order, used)

  // Packing never makes a tile larger than plain row order would, and nor does a base.
  claim result.stream.size <= result.size_alone <= result.size_by_rows

  // What's kept unpacks to the same tile.
  claim decode(result.stream, result.order, tile.frame, used) == tile by {
    every_cell_is_restored(tile, result.order, used)
  }

  survey = Survey.of(tile)
  by_rows = encode_survey(survey, tile.frame, :rows)
  size_by_rows = by_rows.size
  (order, stream) = smaller_of(by_rows, encode_survey(survey, tile.frame, :flood))
  size_alone = stream.size
  if base is not none {
    (its_order, changes) = smaller_of(encode(tile, :rows, base), encode(tile, :flood, base))
    if changes.size < size_alone {
      return Packed { order: its_order, uses_base: true, stream: changes, size_by_rows, size_alone }
    }
  }

  Packed { order, uses_base: false, stream, size_by_rows, size_alone }
}

// A tie goes to rows, which are quicker to unpack.
fn smaller_of(take by_rows: List<u8>, take by_flood: List<u8>) -> (Order, List<u8>) {
  if by_flood.size < by_rows.size { (:flood, by_flood) } else { (:rows, by_rows) }
}

// Whether a base, if there is one, covers the same cells as a frame.
pub fn suits(base: Tile?, frame: Frame) -> Bool {
  base is not some(earlier) or earlier.frame.has_size_of(frame)
}

pub fn encode(tile: Tile, order: Order, base: Tile? = none) -> List<u8> {
  require suits(base, tile.frame)
  claim never panics
  claim terminates

  survey = Survey.of(tile)
  earlier = base else return encode_survey(survey, tile.frame, order)
  before = Survey.of(earlier)
  var encoder = Encoder()
  _ = code_change(edit encoder, Change.of(survey, before, tile.frame), before, tile.frame, order)
  encoder.finish()
}

fn encode_survey(survey: Survey, frame: Frame, order: Order) -> List<u8> {
  var encoder = Encoder()
  _ = code(edit encoder, survey, frame, order)
  encoder.finish()
}

// Any bytes decode to some tile, so the caller has to compare it with a checksum.
pub fn decode(bytes: [u8], order: Order, frame: Frame, base: Tile? = none) -> Tile {
  require suits(base, frame)
  claim never panics
  claim terminates
  claim result.frame == frame

  var decoder = Decoder(bytes)
  earlier = base else return code(edit decoder, Survey.blank(), frame, order).tile()
  before = Survey.of(earlier)
  (old_ground, new_ground) = code_change(edit decoder, Change.blank(), before, frame, order)
  change.join(old_ground, new_ground, before)
}

// Every height and every hole is restored exactly, in either order, alone or from any base.
pub proof fn every_cell_is_restored(tile: Tile, order: Order, base: Tile?) {
  require suits(base, tile.frame)
  claim decode(encode(tile, order, base), order, tile.frame, base) == tile

  stream = encode(tile, order, base)
  pair = Pair { encoder: Encoder(), decoder: Decoder(stream), stream }
  if base is some(earlier) {
    before = Survey.of(earlier)
    layers = Change.of(Survey.of(tile), before, tile.frame)
    change_reads_back(pair, layers, Change.blank(), before, tile.frame, order)
  } else {
    reads_back(pair, Survey.of(tile), Survey.blank(), tile.frame, order)
  }
}
