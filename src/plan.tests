import ./book { overtaken_book }
import ./samples { chain, chain_study, flat }

test "a saved plan no longer passes if its settings or a step let the grid relay trip first" {
  start = chain(flat(1000), flat(600, 2000))
  expect not Plan { start, target: overtaken_book(), second_leg: ["grid"] }.still_passes()

  target = Book(chain_study(), chain(flat(300), flat(600)))
  expect not Plan { start, target, second_leg: ["grid", "feeder"] }.still_passes()
  expect Plan { start, target, second_leg: ["feeder", "grid"] }.still_passes()
}

test "a saved plan's first leg is checked again too" {
  start = chain(flat(1000), flat(600, 2000))
  target = Book(chain_study(), chain(flat(300), flat(600)))
  (first_leg, passes): (List<Name>, Bool) =
    each((["grid", "feeder"], false), (["feeder", "grid"], true))
  plan = Plan { start, target, first_leg, waypoint: target.settings, second_leg: [] }
  expect plan.still_passes() == passes
}
