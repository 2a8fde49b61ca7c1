// Rewords std's messages about JSON for the staff, who have to find each mistake and mend it.
import json
import ./tokyo

pub fn reword(take error: json.Error) -> json.Error {
  if "{error.reason}".starts_with("must be a date and time") {
    error.reason = "{tokyo.time_needed}"
  }

  error
}
