// Retells one of the solver's trials in steps, without the edges that led nowhere.
part of sheet

// Takes the first of these trials whose edge is still open.
pub fn Sheet.what_if(self, refutations: [Refutation], level: Level) -> Step? {
  claim if result is some(step) { @can_take(step.marks()) }

  refutation = try refutations.first_where(it => @is_open(it.supposed.edge))
  supposed = refutation.supposed
  var sheet = copy self
  sheet.mark(supposed)
  @sort_nearest_first(edit sheet.numbered, @board.dots[@board.edges[supposed.edge].from].at)

  // With fewer edges the steps may come out differently, and then have another edge to spare.
  var edges = copy refutation.followed
  loop {
    trial = sheet.follow(edges, sheet.numbered, sheet.numbered)
      else panic("the steps have all of the solver's rules")
    edges = sheet.needed_edges(trial, level)
    if edges.size == trial.edges().size { return :what_if(supposed, trial) }
  }
}

// Leaves out each edge that the contradiction can do without.
fn Sheet.needed_edges(self, trial: Trial, level: Level) -> List<Size> {
  marked = trial.edges()

  // Reading more numbers' corners puts one hard step in the place of a few simple ones. That's
  // only worth it for a trial that's long for its level.
  is_long = marked.size > level.trial_length
  for_corners = if is_long { copy @numbered } else { trial.cells_read_by(:corners) }
  for_chain = if is_long { copy @numbered } else { trial.cells_read_by(:chain) }
  var needed = copy marked
  for spare in reverse marked {
    fewer = needed.filter(edge => edge != spare)
    if @follow(fewer, for_corners, for_chain) is not none { needed = fewer }
  }

  needed
}

// Returns a trial that marks only these edges, if they lead to a contradiction.
fn Sheet.follow(self, edges: [Size], for_corners: [Size], for_chain: [Size]) -> Trial? {
  var sheet = Sheet { ..self, may_mark: List.filled(@marks.size, false) }
  for edge in edges { sheet.may_mark[edge] = @is_open(edge) }

  var deductions = List<Deduction>()
  loop {
    match take try sheet.simplest_finding(for_corners, for_chain) {
      :decides(deduction) => {
        for mark in deduction.marks { sheet.mark(mark) }
        deductions.push(deduction)
      }
      :impossible(contradiction) => return Trial { deductions, contradiction }
    }
  }
}
