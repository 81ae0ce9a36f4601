// What a schedule is. Every time in it counts from the start of the firing.

// A later step that makes an earlier one pointless once it's due. `at` is its time in the schedule,
// and is part of the saved form. A move leaves it out of date, so a firing finds the step by
// `name`.
pub data Replacement { name: Text, at: Duration }

pub type Times = Int where 1 <= it <= 99
pub type Gap = Duration where it >= 1s

// A step comes up to `times` more times, `gap` apart.
pub data Repeat { times: Times, gap: Gap }

pub data Step {
  name: Text,
  at: Duration,
  message: Text,
  command: Text,
  timeout: Duration,
  stale_after: Duration? = none,
  replaced_by: List<Replacement> = [],
  is_essential: Bool = false,
  repeat: Repeat? = none,
}

// A firing copies these steps and never changes them, so what's claimed here holds of it too.
pub type Schedule { pub readonly title: Text, pub readonly steps: List<Step> }
  claim fit_together(@steps)

pub fn Schedule.new(take title: Text, take steps: List<Step>) -> Schedule {
  proved require fit_together(steps)

  Schedule { title, steps }
}

pub spec fn fit_together(steps: [Step]) -> Bool {
  is_in_order = every index in 1..steps.size { steps[index - 1].at <= steps[index].at }
  has_no_name_twice = every later in 0..steps.size {
    every earlier in 0..later { steps[earlier].name != steps[later].name }
  }

  has_true_replacements = every step in steps {
    every copied in step.replaced_by {
      any named in steps { named.name == copied.name and named.at == copied.at }
    }
  }

  is_in_order
    and has_no_name_twice
    and has_true_replacements
    and every step in steps { is_workable(step) }
}

// The step has time to be given before it's stale or replaced, and its command has time to start.
pub spec fn is_workable(step: Step) -> Bool {
  has_time = match step.stale_after {
    some(limit) => limit >= 1s
    none => step.is_essential
  }

  has_time and step.timeout >= 1s and every later in step.replaced_by { later.at > step.at }
}
