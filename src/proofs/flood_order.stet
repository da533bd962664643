part of flood_order

pub fn coded<C: Coder>(take coder: C, take canvas: Canvas, survey: Survey) -> (C, Canvas) {
  proved require canvas.is_fresh()

  code(edit coder, edit canvas, survey)
  (coder, canvas)
}

// Unpacking ends with the canvas that packing did.
pub proof fn reads_back(pair: Pair, canvas: Canvas, survey: Survey, blank: Survey) {
  require canvas.is_fresh()
  require coded(pair.encoder, canvas, survey) returns _
  require coded(pair.decoder, canvas, blank) returns _
  claim pair.stays_in_step(coded(pair.encoder, canvas, survey), coded(pair.decoder, canvas, blank))

  spring_agrees(pair, survey, blank, canvas.frame)
  (encoder, spring) = spring_coded(pair.encoder, survey, canvas.frame)
  (decoder, _) = spring_coded(pair.decoder, blank, canvas.frame)
  if first_cell(canvas, spring) is some(first)
      and pair.decoder.follows(pair.encoder, pair.stream)
      and coded(pair.encoder, canvas, survey).0.leads_to(pair.stream) {
    floods_agree(Pair { ..pair, encoder, decoder }, canvas, survey, blank, first)
  }
}

fn spring_coded<C: Coder>(take coder: C, survey: Survey, frame: Frame) -> (C, Cell) {
  spring = code_spring(edit coder, survey, frame)
  (coder, spring)
}

proof fn spring_agrees(pair: Pair, survey: Survey, blank: Survey, frame: Frame) {
  require spring_coded(pair.encoder, survey, frame) returns _
  require spring_coded(pair.decoder, blank, frame) returns _
  claim pair.stays_in_step(
    spring_coded(pair.encoder, survey, frame),
    spring_coded(pair.decoder, blank, frame),
  )
}

fn coded_from<C: Coder>(
  take coder: C,
  take canvas: Canvas,
  survey: Survey,
  first: Cell,
) -> (C, Canvas) {
  proved require canvas.is_fresh(), canvas.waits_at(first)

  code_from(edit coder, edit canvas, survey, first)
  (coder, canvas)
}

proof fn floods_agree(pair: Pair, canvas: Canvas, survey: Survey, blank: Survey, first: Cell) {
  require canvas.is_fresh(), canvas.waits_at(first)
  require coded_from(pair.encoder, canvas, survey, first) returns _
  require coded_from(pair.decoder, canvas, blank, first) returns _
  claim pair.stays_in_step(
    coded_from(pair.encoder, canvas, survey, first),
    coded_from(pair.decoder, canvas, blank, first),
  )

  if not coded_from(pair.encoder, canvas, survey, first).0.leads_to(pair.stream) { return }

  // Whichever side stops first, the other has the same flood there, and stops too.
  passes = code_from<Encoder>.given(pair.encoder, canvas, survey, first).passes()
  n = min(passes, code_from<Decoder>.given(pair.decoder, canvas, blank, first).passes())
  every_pass_leads_to_stream(pair, canvas, survey, first, n, passes)
  same_cells_are_visited(pair, canvas, survey, blank, first, n)
}

proof fn every_pass_leads_to_stream(
  pair: Pair,
  canvas: Canvas,
  survey: Survey,
  first: Cell,
  n: Int,
  later: Int,
) {
  require canvas.is_fresh(), canvas.waits_at(first)
  require 0 <= n <= later
  require code_from<Encoder>.given(pair.encoder, canvas, survey, first)
    .after(later).coder
    .leads_to(pair.stream)
  decreases later
  claim code_from<Encoder>.given(pair.encoder, canvas, survey, first)
    .after(n).coder
    .leads_to(pair.stream)

  if later > n {
    every_pass_leads_to_stream(pair, canvas, survey, first, n, later - 1)
  }
}

// After any number of cells, the two sides have the same flood, so they go to the same cell next.
proof fn same_cells_are_visited(
  pair: Pair,
  canvas: Canvas,
  survey: Survey,
  blank: Survey,
  first: Cell,
  n: Int,
) {
  require canvas.is_fresh(), canvas.waits_at(first)
  require n >= 0
  require code_from<Encoder>.given(pair.encoder, canvas, survey, first).reaches(n)
  require code_from<Decoder>.given(pair.decoder, canvas, blank, first).reaches(n)
  decreases n
  claim pair.stays_in_step(
    (
      code_from<Encoder>.given(pair.encoder, canvas, survey, first).after(n).coder,
      (
        code_from<Encoder>.given(pair.encoder, canvas, survey, first).after(n).learner,
        code_from<Encoder>.given(pair.encoder, canvas, survey, first).after(n).canvas,
        code_from<Encoder>.given(pair.encoder, canvas, survey, first).after(n).flood,
      ),
    ),
    (
      code_from<Decoder>.given(pair.decoder, canvas, blank, first).after(n).coder,
      (
        code_from<Decoder>.given(pair.decoder, canvas, blank, first).after(n).learner,
        code_from<Decoder>.given(pair.decoder, canvas, blank, first).after(n).canvas,
        code_from<Decoder>.given(pair.decoder, canvas, blank, first).after(n).flood,
      ),
    ),
  )

  if n == 0 {
    cell_agrees(pair, Learner(), canvas, first, survey.heights[first], blank.heights[first], none)
    return
  }

  same_cells_are_visited(pair, canvas, survey, blank, first, n - 1)
  encoder = code_from<Encoder>.given(pair.encoder, canvas, survey, first).after(n - 1).coder
  decoder = code_from<Decoder>.given(pair.decoder, canvas, blank, first).after(n - 1).coder
  if not (encoder.leads_to(pair.stream) and pair.decoder.follows(pair.encoder, pair.stream)) {
    return
  }

  learner = code_from<Encoder>.given(pair.encoder, canvas, survey, first).after(n - 1).learner
  before = code_from<Encoder>.given(pair.encoder, canvas, survey, first).after(n - 1).canvas
  flood = code_from<Encoder>.given(pair.encoder, canvas, survey, first).after(n - 1).flood
  if flood.peek(before) is some((cell, from)) {
    cell_agrees(
      Pair { ..pair, encoder, decoder },
      learner,
      before,
      cell,
      survey.heights[cell],
      blank.heights[cell],
      from,
    )
  }
}

fn Learner.cell_coded<C: Coder>(
  take self,
  take coder: C,
  take canvas: Canvas,
  cell: Cell,
  actual: i32,
  from: Cell?,
) -> (C, (Learner, Canvas)) {
  @code_cell(edit coder, edit canvas, cell, actual, from)
  (coder, (self, canvas))
}

proof fn cell_agrees(
  pair: Pair,
  learner: Learner,
  canvas: Canvas,
  cell: Cell,
  actual: i32,
  ignored: i32,
  from: Cell?,
) {
  require learner.cell_coded(pair.encoder, canvas, cell, actual, from) returns _
  require learner.cell_coded(pair.decoder, canvas, cell, ignored, from) returns _
  claim pair.stays_in_step(
    learner.cell_coded(pair.encoder, canvas, cell, actual, from),
    learner.cell_coded(pair.decoder, canvas, cell, ignored, from),
  )

  model = learner.model
  scale = model.scale_at(canvas, cell)
  if from is some(beside) {
    water_agrees(pair, model, canvas, cell, actual, ignored, beside)
    (encoder, (next, _, is_level)) = model.water_coded(pair.encoder, canvas, cell, actual, beside)
    (decoder, _) = model.water_coded(pair.decoder, canvas, cell, ignored, beside)
    if is_level
        or not (encoder.leads_to(pair.stream) and pair.decoder.follows(pair.encoder, pair.stream)) {
      return
    }

    guess = learner.blends[scale / 2].guess(slope_at(canvas, cell))
    ground_agrees(
      Pair { ..pair, encoder, decoder },
      next,
      canvas,
      cell,
      actual,
      ignored,
      guess,
      scale,
    )
  } else {
    ground_agrees(pair, model, canvas, cell, actual, ignored, model.last_height, scale)
  }
}
