// What a schedule is. Every time in it counts from the start of the firing.

// A later step that makes an earlier one pointless once it's due.
pub data Replacement { name: Text, at: Duration }

pub data Step {
  name: Text,
  at: Duration,
  message: Text,
  command: Text,
  timeout: Duration,
  stale_after: Duration? = none,
  replaced_by: List<Replacement> = [],
  is_essential: Bool = false,
}

// The steps are in order of time.
pub data Schedule { title: Text, steps: List<Step> }
