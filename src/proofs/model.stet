// Unpacking a cell leaves the model and the canvas just as packing it did.
part of model

pub fn Model.water_coded<C: Coder>(
  take self,
  take coder: C,
  take canvas: Canvas,
  cell: Cell,
  actual: i32,
  beside: Position,
) -> (C, (Model, Canvas, Bool)) {
  is_level = @code_water(edit coder, edit canvas, cell, actual, beside)
  (coder, (self, canvas, is_level))
}

pub proof fn water_agrees(
  pair: Pair,
  model: Model,
  canvas: Canvas,
  cell: Cell,
  actual: i32,
  ignored: i32,
  beside: Position,
) {
  require model.water_coded(pair.encoder, canvas, cell, actual, beside) returns _
  require model.water_coded(pair.decoder, canvas, cell, ignored, beside) returns _
  claim pair.stays_in_step(
    model.water_coded(pair.encoder, canvas, cell, actual, beside),
    model.water_coded(pair.decoder, canvas, cell, ignored, beside),
  )
}

pub fn Model.ground_coded<C: Coder>(
  take self,
  take coder: C,
  take canvas: Canvas,
  cell: Cell,
  actual: i32,
  guess: i32,
  scale: Scale,
) -> (C, (Model, Canvas)) {
  @code_ground(edit coder, edit canvas, cell, actual, guess, scale)
  (coder, (self, canvas))
}

pub proof fn ground_agrees(
  pair: Pair,
  model: Model,
  canvas: Canvas,
  cell: Cell,
  actual: i32,
  ignored: i32,
  guess: i32,
  scale: Scale,
) {
  require model.ground_coded(pair.encoder, canvas, cell, actual, guess, scale) returns _
  require model.ground_coded(pair.decoder, canvas, cell, ignored, guess, scale) returns _
  claim pair.stays_in_step(
    model.ground_coded(pair.encoder, canvas, cell, actual, guess, scale),
    model.ground_coded(pair.decoder, canvas, cell, ignored, guess, scale),
  )

  height_agrees(pair, model.residuals, actual, ignored, guess, scale)
}
