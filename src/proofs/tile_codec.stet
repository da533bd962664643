part of tile_codec

fn coded<C: Coder>(take coder: C, survey: Survey, frame: Frame, order: Order) -> (C, Canvas) {
  canvas = code(edit coder, survey, frame, order)
  (coder, canvas)
}

// Unpacking ends with the canvas that packing did.
proof fn reads_back(pair: Pair, survey: Survey, blank: Survey, frame: Frame, order: Order) {
  require coded(pair.encoder, survey, frame, order) returns _
  require coded(pair.decoder, blank, frame, order) returns _
  require pair.decoder.follows(pair.encoder, pair.stream)
  require coded(pair.encoder, survey, frame, order).0.leads_to(pair.stream)
  claim identical(
    coded(pair.encoder, survey, frame, order).1,
    coded(pair.decoder, blank, frame, order).1,
  )

  holes.reads_back(pair, survey, blank, frame)
  (encoder, mask) = holes.coded(pair.encoder, survey, frame)
  (decoder, _) = holes.coded(pair.decoder, blank, frame)
  prove encoder.leads_to(pair.stream)

  after_holes = Pair { ..pair, encoder, decoder }
  if order is :rows {
    row_order.reads_back(after_holes, Canvas(frame, mask), survey, blank)
  } else {
    flood_order.reads_back(after_holes, Canvas(frame, mask), survey, blank)
  }
}
