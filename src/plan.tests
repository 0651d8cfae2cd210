import ./book { overtaken_book }
import ./samples { chain, chain_study, flat }

test "a saved plan no longer passes if its settings or a step let the grid relay trip first" {
  start = chain(flat(1000), flat(600, 2000))
  expect not Plan { start, target: overtaken_book(), order: ["grid"] }.still_passes()

  target = Book(chain_study(), chain(flat(300), flat(600)))
  expect not Plan { start, target, order: ["grid", "feeder"] }.still_passes()
  expect Plan { start, target, order: ["feeder", "grid"] }.still_passes()
}
