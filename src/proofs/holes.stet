part of holes

pub fn coded<C: Coder>(take coder: C, survey: Survey, frame: Frame) -> (C, Mask) {
  mask = code(edit coder, survey, frame)
  (coder, mask)
}

// Unpacking reads the mask that packing wrote, and stops where it ends.
pub proof fn reads_back(pair: Pair, survey: Survey, blank: Survey, frame: Frame) {
  require coded(pair.encoder, survey, frame) returns _, coded(pair.decoder, blank, frame) returns _
  claim pair.stays_in_step(coded(pair.encoder, survey, frame), coded(pair.decoder, blank, frame))

  rows_agree(pair, survey, blank, frame, frame.rows)
}

proof fn rows_agree(pair: Pair, survey: Survey, blank: Survey, frame: Frame, n: Size) {
  require code<Encoder>.given(pair.encoder, survey, frame).reaches(n)
  require code<Decoder>.given(pair.decoder, blank, frame).reaches(n)
  claim pair.stays_in_step(
    (
      code<Encoder>.given(pair.encoder, survey, frame).after(n).coder,
      code<Encoder>.given(pair.encoder, survey, frame).after(n).holes,
    ),
    (
      code<Decoder>.given(pair.decoder, blank, frame).after(n).coder,
      code<Decoder>.given(pair.decoder, blank, frame).after(n).holes,
    ),
  )

  if n > 0 {
    rows_agree(pair, survey, blank, frame, n - 1)
    encoder = code<Encoder>.given(pair.encoder, survey, frame).after(n - 1).coder
    decoder = code<Decoder>.given(pair.decoder, blank, frame).after(n - 1).coder
    packing = code<Encoder>.given(pair.encoder, survey, frame).after(n - 1).holes
    unpacking = code<Decoder>.given(pair.decoder, blank, frame).after(n - 1).holes
    row_agrees(Pair { ..pair, encoder, decoder }, packing, survey, blank, frame, n - 1)
  }
}

fn Holes.row_coded<C: Coder>(
  take self,
  take coder: C,
  survey: Survey,
  frame: Frame,
  row: Size,
) -> (C, Holes) {
  @code_row(edit coder, survey, frame, row)
  (coder, self)
}

proof fn row_agrees(
  pair: Pair,
  holes: Holes,
  survey: Survey,
  blank: Survey,
  frame: Frame,
  row: Size,
) {
  require row < frame.rows
  require holes.row_coded(pair.encoder, survey, frame, row) returns _
  require holes.row_coded(pair.decoder, blank, frame, row) returns _
  claim pair.stays_in_step(
    holes.row_coded(pair.encoder, survey, frame, row),
    holes.row_coded(pair.decoder, blank, frame, row),
  )

  if Holes.code_row<Encoder>.given(holes, pair.encoder, survey, frame, row).reaches(frame.columns)
      and holes.row_coded(pair.encoder, survey, frame, row).0.leads_to(pair.stream) {
    cells_agree(pair, holes, survey, blank, frame, row, frame.columns)
  }
}

proof fn cells_agree(
  pair: Pair,
  holes: Holes,
  survey: Survey,
  blank: Survey,
  frame: Frame,
  row: Size,
  n: Size,
) {
  require holes.row_coded(pair.decoder, blank, frame, row) returns _
  require Holes.code_row<Encoder>.given(holes, pair.encoder, survey, frame, row)
    .after(n).coder
    .leads_to(pair.stream)
  claim pair.encoder.leads_to(pair.stream)
  claim if pair.decoder.follows(pair.encoder, pair.stream) {
    pair.stays_in_step(
      (
        Holes.code_row<Encoder>.given(holes, pair.encoder, survey, frame, row).after(n).coder,
        Holes.code_row<Encoder>.given(holes, pair.encoder, survey, frame, row).after(n).self,
      ),
      (
        Holes.code_row<Decoder>.given(holes, pair.decoder, blank, frame, row).after(n).coder,
        Holes.code_row<Decoder>.given(holes, pair.decoder, blank, frame, row).after(n).self,
      ),
    )
  }

  if n > 0 {
    cells_agree(pair, holes, survey, blank, frame, row, n - 1)
    if pair.decoder.follows(pair.encoder, pair.stream) {
      encoder =
        Holes.code_row<Encoder>.given(holes, pair.encoder, survey, frame, row).after(n - 1).coder
      decoder =
        Holes.code_row<Decoder>.given(holes, pair.decoder, blank, frame, row).after(n - 1).coder
      before =
        Holes.code_row<Encoder>.given(holes, pair.encoder, survey, frame, row).after(n - 1).self
      cell = cell_at(0, row) + n - 1
      odds = before.odds_by_pattern[pattern_before(before.mask, cell)]
      bit_agrees(
        Pair { ..pair, encoder, decoder },
        odds,
        survey.surveyed[cell],
        blank.surveyed[cell],
      )
    }
  }
}
