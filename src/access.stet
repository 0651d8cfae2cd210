// Who may do what. Everyone who is signed in may read every substation.
import error
import json { Json }

// An account stores its role as this number, so don't change one.
pub table Role | number: Int {
  technician   | 0
  engineer     | 1
  senior       | 2
  admin        | 3
}

pub Role is Json

pub fn Role.from_number(number: Int) -> Role? {
  Role.all.first_where(role => role.number == number)
}

pub type Action =
  | upload_readings
  | propose  // This covers changes, undos and plans, and withdrawing one's own change.
  | withdraw_any_change
  | accept_plan
  | enter_study  // This covers a new substation's study, and a revised one.

// An admin looks after accounts, and has no say in settings.
table allows(role: Role, action: Action) -> Bool {
  :senior     | _                            => true
  :engineer   | :upload_readings or :propose => true
  :technician | :upload_readings             => true
  _           | _                            => false
}

pub fn may(role_number: Int, action: Action) -> Bool {
  Role.from_number(role_number) is some(role) and allows(role, action)
}

pub fn permit(role_number: Int, action: Action) {
  if not may(role_number, action) {
    fail error.forbidden("Your role doesn't allow that.", code: "wrong_role")
  }
}
