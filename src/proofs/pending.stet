// Why an account is pending just if some events after the funnel's date could take it further.
part of funnel

// The first `taken` steps of an attempt, which are those before the date, count for the account.
proof fn past_part_is_credited(
  funnel: Funnel,
  later: Funnel,
  history: History,
  future: History,
  attempt: List<Size>,
  taken: Size,
) {
  spec past = history.size_at(funnel.date)

  require funnel.may_grow_into(later, history) and funnel.may_become(history, future)
  require later.allows(future, attempt) and 1 <= taken <= attempt.size
  require ends_before(attempt[..taken], past)

  claim funnel.credits(history, attempt[..taken])
  claim if taken < attempt.size and attempt[taken] >= past {
    funnel.is_running(history, attempt[..taken])
  }
}

// An attempt that's running finishes if each of its other steps is taken at the next instant.
proof fn running_can_finish(
  funnel: Funnel,
  later: Funnel,
  history: History,
  running: List<Size>,
  reached: Size,
) {
  require funnel.may_grow_into(later, history) and every step in later.steps { step.kinds.size > 0 }
  require history.events.size + funnel.steps.size <= 1 << 48
  require funnel.date is some(date) and date + 1us > date
  require funnel.is_running(history, running) and reached < funnel.steps.size
  claim any future: History {
    funnel.may_become(history, future)
      and any attempt: List<Size> { later.goes_past(future, attempt, reached) }
  }

  spec past = history.size_at(funnel.date)
  spec next = (funnel.date else Moment.epoch()) + 1us
  spec added = later.steps[running.size..].map(step => Occurrence {
    time: next,
    kind: step.kinds.first() else 0,
  })

  spec future = History { events: history.events[..past] + added }
  spec attempt: List<Size> = running + range_list(past, past + added.size)
  prove future.size_at(funnel.date) == past
  prove later.allows(future, attempt)
}
