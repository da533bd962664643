part of row_order

pub fn coded<C: Coder>(take coder: C, take canvas: Canvas, survey: Survey) -> (C, Canvas) {
  proved require canvas.is_fresh()

  code(edit coder, edit canvas, survey)
  (coder, canvas)
}

// Unpacking ends with the canvas that packing did.
pub proof fn reads_back(pair: Pair, canvas: Canvas, survey: Survey, blank: Survey) {
  require canvas.is_fresh()
  require coded(pair.encoder, canvas, survey) returns _
  require coded(pair.decoder, canvas, blank) returns _
  claim pair.stays_in_step(coded(pair.encoder, canvas, survey), coded(pair.decoder, canvas, blank))

  cells_agree(pair, canvas, survey, blank, canvas.frame.rows - 1, canvas.frame.columns)
}

proof fn cells_agree(
  pair: Pair,
  canvas: Canvas,
  survey: Survey,
  blank: Survey,
  row: Size,
  n: Size,
) {
  require canvas.is_fresh()
  require code<Encoder>.given(pair.encoder, canvas, survey).reaches(row, n)
  require code<Decoder>.given(pair.decoder, canvas, blank).reaches(row, n)
  decreases (row, n)
  claim pair.stays_in_step(
    (
      code<Encoder>.given(pair.encoder, canvas, survey).after(row, n).coder,
      (
        code<Encoder>.given(pair.encoder, canvas, survey).after(row, n).model,
        code<Encoder>.given(pair.encoder, canvas, survey).after(row, n).canvas,
      ),
    ),
    (
      code<Decoder>.given(pair.decoder, canvas, blank).after(row, n).coder,
      (
        code<Decoder>.given(pair.decoder, canvas, blank).after(row, n).model,
        code<Decoder>.given(pair.decoder, canvas, blank).after(row, n).canvas,
      ),
    ),
  )

  if n > 0 {
    cells_agree(pair, canvas, survey, blank, row, n - 1)
    encoder = code<Encoder>.given(pair.encoder, canvas, survey).after(row, n - 1).coder
    decoder = code<Decoder>.given(pair.decoder, canvas, blank).after(row, n - 1).coder
    if not (encoder.leads_to(pair.stream) and pair.decoder.follows(pair.encoder, pair.stream)) {
      return
    }

    model = code<Encoder>.given(pair.encoder, canvas, survey).after(row, n - 1).model
    before = code<Encoder>.given(pair.encoder, canvas, survey).after(row, n - 1).canvas
    cell = cell_at(n - 1, row)
    cell_agrees(
      Pair { ..pair, encoder, decoder },
      model,
      before,
      cell,
      survey.heights[cell],
      blank.heights[cell],
    )
  } else if row > 0 {
    cells_agree(pair, canvas, survey, blank, row - 1, canvas.frame.columns)
  }
}

fn cell_coded<C: Coder>(
  take coder: C,
  take model: Model,
  take canvas: Canvas,
  cell: Cell,
  actual: i32,
) -> (C, (Model, Canvas)) {
  code_cell(edit coder, edit model, edit canvas, cell, actual)
  (coder, (model, canvas))
}

proof fn cell_agrees(
  pair: Pair,
  model: Model,
  canvas: Canvas,
  cell: Cell,
  actual: i32,
  ignored: i32,
) {
  require cell_coded(pair.encoder, model, canvas, cell, actual) returns _
  require cell_coded(pair.decoder, model, canvas, cell, ignored) returns _
  claim pair.stays_in_step(
    cell_coded(pair.encoder, model, canvas, cell, actual),
    cell_coded(pair.decoder, model, canvas, cell, ignored),
  )

  if not canvas.surveyed[cell] { return }
  beside = water_side(canvas, cell)
  water_agrees(pair, model, canvas, cell, actual, ignored, beside)
  (encoder, (next, _, is_level)) = model.water_coded(pair.encoder, canvas, cell, actual, beside)
  (decoder, _) = model.water_coded(pair.decoder, canvas, cell, ignored, beside)
  if is_level { return }

  guess = plane_guess(canvas, cell) else model.last_height
  scale = model.scale_at(canvas, cell)
  ground_agrees(
    Pair { ..pair, encoder, decoder },
    next,
    canvas,
    cell,
    actual,
    ignored,
    guess,
    scale,
  )
}
