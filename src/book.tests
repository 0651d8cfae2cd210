import ./samples { chain, chain_study, flat }

// A book that an earlier release could have saved, whose grid relay trips before its feeder.
pub fn overtaken_book() -> Book {
  Book { study: chain_study(), settings: chain(flat(1000), flat(600)) }
}

test "a saved book that fails the check can't be carried into a new revision" {
  expect overtaken_book().with_study(chain_study(), Settings()) fails :inadequate_margins(_)
}
