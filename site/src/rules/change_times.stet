// A change is later than the one before it, even if that was made by a clock that runs fast.
pub fn time_of_change(last_change: Moment?, now: Moment) -> Moment {
  if last_change is some(last) and last >= now { Moment.from_ms(last.ms() + 1) } else { now }
}
