// Which relays a fault's current flows through, beyond the nearest one and its backup.
import ./study { Name, Study, is_upstream, steps_up }

pub spec fn is_beyond_backup(study: Study, name: Name, other: Name) -> Bool {
  opaque
  is_upstream(study, name, other) and study.relays.get(name)?.backup != other
}

// Returns the backup's backup, its backup, and so on, going at most once round a ring.
pub fn beyond_backup(study: Study, name: Name) -> Set<Name> {
  claim every other: Name { result.has(other) == is_beyond_backup(study, name, other) }

  var passed = Set<Name>(), at = name
  passed.add(name)
  loop {
    invariant steps_up(study, name, passed.size - 1) == at
    invariant passed.has(name) and passed.has(at)
    invariant every other in passed { other == name or is_upstream(study, name, other) }
    invariant every other in passed {
      if other != at and study.relays.get(other)?.backup is some(backup) { passed.has(backup) }
    }

    next = study.relays.get(at)?.backup else break
    prove steps_up(study, name, passed.size) == next
    if not passed.add(next) { break }
    at = next
  }

  prove every steps: Int {
    if steps_up(study, name, steps) is some(other) { passed.has(other) }
  } by {
    never_leaves(study, name, passed, steps)
  }

  prove every other: Name {
    passed.has(other) == (other == name or is_upstream(study, name, other))
  }

  backup = study.relays.get(name)?.backup
  passed.retain(other => other != name and backup != other)
  passed
}

// Following backups never leads out of a set that holds each of its relays' backups.
proof fn never_leaves(study: Study, name: Name, passed: Set<Name>, steps: Int) {
  require passed.has(name)
  require every other in passed {
    if study.relays.get(other)?.backup is some(backup) { passed.has(backup) }
  }

  claim if steps_up(study, name, steps) is some(other) { passed.has(other) }

  if steps > 0 { never_leaves(study, name, passed, steps - 1) }
}

pub proof fn is_some_backup(study: Study, name: Name, other: Name) {
  claim if is_beyond_backup(study, name, other) {
    any _, relay in study.relays { relay.backup == other }
  }
}

pub proof fn same_paths(a: Study, b: Study, name: Name, other: Name) {
  require a == b
  claim is_beyond_backup(a, name, other) == is_beyond_backup(b, name, other)

  prove every steps: Int { steps_up(a, name, steps) == steps_up(b, name, steps) } by {
    same_steps_up(a, b, name, steps)
  }
}

proof fn same_steps_up(a: Study, b: Study, name: Name, steps: Int) {
  require a == b
  claim steps_up(a, name, steps) == steps_up(b, name, steps)

  if steps > 0 { same_steps_up(a, b, name, steps - 1) }
}
