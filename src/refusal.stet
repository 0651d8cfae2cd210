// The refusals that come with a report, so that an engineer can see what to mend.
import json { Json }
import server/http { Response }
import ./margins { Comparison }
import ./study { Name }

pub type Refusal =
  | unknown_relays(List<Name>)
  | missing_settings(List<Name>)
  | already_set(List<Name>)
  | inadequate_margins(List<Comparison>)

// The server's usual error, with the list that explains it.
data Report is Json {
  error: Text,
  message: Text,
  relays: List<Name>? = none,
  findings: List<Comparison>? = none,
}

fn Refusal.report(self) -> Report {
  match self {
    :unknown_relays(relays) => Report {
      error: "unknown_relays",
      message: "These relays aren't in the study.",
      relays,
    }
    :missing_settings(relays) => Report {
      error: "missing_settings",
      message: "These relays need a setting.",
      relays,
    }
    :already_set(relays) => Report {
      error: "already_set",
      message: "These relays have a setting already. Propose a change to alter it.",
      relays,
    }
    :inadequate_margins(findings) => Report {
      error: "inadequate_margins",
      message: "The settings fail the margin check.",
      findings,
    }
  }
}

pub fn Refusal.response(self) -> Response { http.json(422, json.encode(@report())) }
