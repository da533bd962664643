part of tile_codec

fn coded<C: Coder>(take coder: C, survey: Survey, frame: Frame, order: Order) -> (C, Canvas) {
  canvas = code(edit coder, survey, frame, order)
  (coder, canvas)
}

// Unpacking ends with the canvas that packing did.
proof fn reads_back(pair: Pair, survey: Survey, blank: Survey, frame: Frame, order: Order) {
  require coded(pair.encoder, survey, frame, order) returns _
  require coded(pair.decoder, blank, frame, order) returns _
  require pair.decoder.follows(pair.encoder, pair.stream)
  require coded(pair.encoder, survey, frame, order).0.leads_to(pair.stream)
  claim identical(
    coded(pair.encoder, survey, frame, order).1,
    coded(pair.decoder, blank, frame, order).1,
  )

  holes.reads_back(pair, survey, blank, frame)
  (encoder, mask) = holes.coded(pair.encoder, survey, frame)
  (decoder, _) = holes.coded(pair.decoder, blank, frame)

  heights_read_back(Pair { ..pair, encoder, decoder }, survey, blank, mask, frame, order)
}

fn heights_coded<C: Coder>(
  take coder: C,
  survey: Survey,
  mask: Mask,
  frame: Frame,
  order: Order,
) -> (C, Canvas) {
  proved require stays_inside(mask, frame)

  canvas = code_heights(edit coder, survey, mask, frame, order)
  (coder, canvas)
}

proof fn heights_read_back(
  pair: Pair,
  survey: Survey,
  blank: Survey,
  mask: Mask,
  frame: Frame,
  order: Order,
) {
  require stays_inside(mask, frame)
  require heights_coded(pair.encoder, survey, mask, frame, order) returns _
  require heights_coded(pair.decoder, blank, mask, frame, order) returns _
  claim pair.stays_in_step(
    heights_coded(pair.encoder, survey, mask, frame, order),
    heights_coded(pair.decoder, blank, mask, frame, order),
  )

  if order is :rows {
    row_order.reads_back(pair, Canvas(frame, mask), survey, blank)
  } else {
    flood_order.reads_back(pair, Canvas(frame, mask), survey, blank)
  }
}

fn change_coded<C: Coder>(
  take coder: C,
  layers: Change,
  base: Survey,
  frame: Frame,
  order: Order,
) -> (C, (Canvas, Canvas)) {
  proved require stays_inside(base.surveyed, frame)

  canvases = code_change(edit coder, layers, base, frame, order)
  (coder, canvases)
}

// Unpacking with the same base ends with the two canvases that packing did.
proof fn change_reads_back(
  pair: Pair,
  layers: Change,
  blank: Change,
  base: Survey,
  frame: Frame,
  order: Order,
) {
  require stays_inside(base.surveyed, frame)
  require change_coded(pair.encoder, layers, base, frame, order) returns _
  require change_coded(pair.decoder, blank, base, frame, order) returns _
  require pair.decoder.follows(pair.encoder, pair.stream)
  require change_coded(pair.encoder, layers, base, frame, order).0.leads_to(pair.stream)
  claim identical(
    change_coded(pair.encoder, layers, base, frame, order).1,
    change_coded(pair.decoder, blank, base, frame, order).1,
  )

  bit_agrees(pair, BitOdds(), layers.is_relative, blank.is_relative)
  after_bit = Pair {
    ..pair,
    encoder: bit_coded(pair.encoder, BitOdds(), layers.is_relative).0,
    decoder: bit_coded(pair.decoder, BitOdds(), blank.is_relative).0,
  }

  holes.reads_back(after_bit, layers.outline, blank.outline, frame)
  (encoder, outline) = holes.coded(after_bit.encoder, layers.outline, frame)
  (decoder, _) = holes.coded(after_bit.decoder, blank.outline, frame)
  prove encoder.leads_to(pair.stream)

  surveyed = if layers.is_relative { change.flipped(outline, base) } else { outline }
  (in_base, not_in_base) = change.split(surveyed, base)
  heights_read_back(
    Pair { ..pair, encoder, decoder },
    layers.old_ground,
    blank.old_ground,
    in_base,
    frame,
    order,
  )
  after_old_ground = Pair {
    ..pair,
    encoder: heights_coded(encoder, layers.old_ground, in_base, frame, order).0,
    decoder: heights_coded(decoder, blank.old_ground, in_base, frame, order).0,
  }

  heights_read_back(
    after_old_ground, layers.new_ground, blank.new_ground, not_in_base, frame, order,
  )
}
