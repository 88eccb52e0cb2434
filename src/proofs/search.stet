// Lemmas for the search's claims. Nothing here is built.
part of search

// What the first riders add to a cell.
spec fn Study.cell_sum(self, fare: Amount, group: Size?, figure: Figure, riders: Int) -> Int {
  Cell { group, figure }.of_riders(@month, @current, @policy(fare), 0, riders)
}

// The riders' totals that a column of revenue adds up.
spec fn Study.column(self, fare: Amount, figure: Figure) -> [Int] {
  if figure is :before { @before() } else { @after(fare) }
}

proof fn column_adds_up(study: Study, fare: Amount, group: Size?, figure: Figure, riders: Int) {
  require 0 <= riders <= study.month.rider_count(), figure is :before | :after
  decreases riders

  spec totals = study.column(fare, figure)
  claim study.cell_sum(fare, group, figure, riders)
    == if group is some(g) {
      group_total(study.month, totals, g, riders)
    } else {
      totals[..riders].sum()
    }

  if riders > 0 {
    last = riders - 1
    cell = Cell { group, figure }
    added = cell.of_rider(study.month, study.current, study.policy(fare), last)
    column_adds_up(study, fare, group, figure, last)
    prove added == if cell.covers(study.month.group(last)) { totals[last] } else { 0 }
    prove study.cell_sum(fare, group, figure, riders)
      == study.cell_sum(fare, group, figure, last) + added
  }
}

proof fn comparison_has_totals(study: Study, fare: Amount, compared: Comparison) {
  require study.is_shown_by(fare, compared)

  spec riders = study.month.rider_count()
  claim preserves_revenue(compared) == study.keeps_revenue(fare)
  claim every g, row in compared.groups {
    row.before == group_total(study.month, study.before(), g, riders)
      and row.after == group_total(study.month, study.after(fare), g, riders)
  } by {
    column_adds_up(study, fare, g, :before, riders)
    column_adds_up(study, fare, g, :after, riders)
    prove compared.value(Cell { group: g, figure: :before }) == row.before
    prove compared.value(Cell { group: g, figure: :after }) == row.after
  }

  column_adds_up(study, fare, none, :before, riders)
  column_adds_up(study, fare, none, :after, riders)
  prove compared.value(Cell { group: none, figure: :before }) == compared.everyone.before
  prove compared.value(Cell { group: none, figure: :after }) == compared.everyone.after
}
