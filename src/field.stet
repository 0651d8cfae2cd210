// What's known about the setting that's actually installed in a relay.
import json { Json }
import ./margins { Comparison }
import ./setting { Setting }
import ./study { Settings, Study }

// The latest news of one relay. `installed` is none if its setting may have changed at any time
// from `as_of` on, and nobody has read it since.
pub data FieldRecord { installed: Setting?, as_of: Moment }

pub type FieldStatus = as_intended | differs | unread
pub FieldStatus is Json

pub fn status(intended: Setting, installed: Setting?) -> FieldStatus {
  claim (result is :as_intended) == (installed == intended)

  setting = installed else return :unread
  if setting == intended { :as_intended } else { :differs }
}

// Returns the margins that the installed settings are known to fail. An unread relay isn't
// reported as one that doesn't trip.
pub fn known_findings(study: Study, installed: Settings) -> List<Comparison> {
  margins.findings(study, installed).filter(finding => match finding.verdict {
    :relay_does_not_trip => installed.has(finding.relay)
    :backup_does_not_trip => finding.backup is some(backup) and installed.has(backup)
    :short_margin | :ok => true
  })
}
