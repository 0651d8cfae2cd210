// Proposes temporary settings for a batch that's stuck. `Plan.new` finds out whether they work.
import ./setting { slower_of }
import ./study { Name, Settings, Study }
import ./upstream

// Slows each stuck relay that's upstream of another, to leave room for both of that one's settings.
// Returns none if a table would need too many rows.
pub fn via_for(study: Study, installed: Settings, planned: Settings, stuck: [Name]) -> Settings? {
  require every name, _ in planned { installed.has(name) }
  claim if result is some(via) {
    every name, _ in via { planned.has(name) }
  }

  to_slow = upstream_of_any(study, stuck)
  var via = Settings()
  for name, setting in planned {
    is_stuck = stuck.has(name)
    if is_stuck and not to_slow.has(name) { continue }
    between = if is_stuck { try slower_of(installed[name], setting) } else { setting }
    if between != installed[name] { via[name] = between }
  }

  via
}

fn upstream_of_any(study: Study, relays: [Name]) -> Set<Name> {
  var found = Set<Name>()
  for name in relays {
    if study.relays.get(name)?.backup is some(backup) { found.add(backup) }
    found.add_all(upstream.beyond_backup(study, name))
  }

  found
}
