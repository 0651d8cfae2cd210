// The refusals that come with a report, so that an engineer can see what to mend.
import format
import json { Json }
import server/http { Response }
import ./margin_report { Comparison }
import ./merge { Cause, Slot }
import ./order { Blocked }
import ./study { Name, Settings }

pub type Refusal =
  | unknown_relays(List<Name>)
  | missing_settings(List<Name>)
  | already_set(List<Name>)
  | inadequate_margins(List<Comparison>)
  | backup_removed(List<Name>)
  | conflicts(List<ConflictReport>)
  | unread_relays(List<Name>)
  | unsafe_via(List<Comparison>)
  | no_safe_order(blocked: Blocked, suggested_via: Settings?)
  | out_of_date(relays: List<Name>, needed: Moment)

// `changes` are the ids of those in the batch that edit this slot.
pub data ConflictReport is Json { slot: format.Flat<Slot>, cause: Cause, changes: List<Text> }

// The server's usual error, with the list that explains it.
data Report is Json {
  error: Text,
  message: Text,
  relays: List<Name>? = none,
  findings: List<Comparison>? = none,
  conflicts: List<ConflictReport>? = none,
  blocked: Blocked? = none,
  suggested_via: Settings?? = none,  // It may be null, as well as left out.
}

fn Refusal.report(self) -> Report {
  match self {
    :unknown_relays(relays) => Report {
      error: "unknown_relays",
      message: "These relays aren't in the study.",
      relays,
    }
    :missing_settings(relays) => Report {
      error: "missing_settings",
      message: "These relays need a setting.",
      relays,
    }
    :already_set(relays) => Report {
      error: "already_set",
      message: "These relays have a setting already. Propose a change to alter it.",
      relays,
    }
    :inadequate_margins(findings) => Report {
      error: "inadequate_margins",
      message: "The settings fail the margin check.",
      findings,
    }
    :backup_removed(relays) => Report {
      error: "backup_removed",
      message: "These relays would lose their backups. If that's meant, list them in no_backup.",
      relays,
    }
    :conflicts(conflicts) => Report {
      error: "conflicts",
      message: "The changes conflict with each other or with the book.",
      conflicts,
    }
    :unread_relays(relays) => Report {
      error: "unread_relays",
      message: "The merged settings pass, but an order needs a field reading of these relays.",
      relays,
    }
    :unsafe_via(findings) => Report {
      error: "unsafe_via",
      message: "The merged settings pass, but the check fails once via is installed.",
      findings,
    }
    :no_safe_order(blocked, suggested_via) => Report {
      error: "no_safe_order",
      message: "The merged settings pass, but these relays can't be installed one at a time.",
      relays: blocked.keys(),
      blocked,
      suggested_via: some(suggested_via),
    }
    :out_of_date(relays, needed) => Report {
      error: "out_of_date",
      message: "The reading is too old for these relays. One from {needed} or later would do.",
      relays,
    }
  }
}

pub fn Refusal.response(self) -> Response {
  status: u16 = if self is :out_of_date(_, _) { 409 } else { 422 }
  http.json(status, json.encode(@report()))
}
