// What's worth a look, for going over away from the screen.
import ./concerns { Concern, is_only_tested, is_real, is_routine }
import ./waving { is_waved_away }
import ./wedding { Wedding }

pub data Checklist { flags: List<Concern>, unseated: Int, waved_away: Int }

pub fn of(wedding: Wedding) -> Checklist {
  claim every flag in result.flags {
    flag is not :feud(_, _, _) and not is_waved_away(wedding, flag)
  }

  claim result.flags.all_distinct(it => it)

  // Every line is true, and nothing else that's worth a look is missing.
  claim every flag: Concern {
    flag is :feud(_, _, _)
      or is_only_tested(flag)
      or result.flags.has(flag)
        == (is_real(wedding, flag)
          and not is_waved_away(wedding, flag)
          and not is_routine(wedding.plan, flag))
  }

  // Who is kept apart is never printed, and even a count would hint at it. So the flags are found
  // in a wedding that has no feuds.
  found = concerns.find(Wedding { plan: wedding.plan, vacancies: wedding.vacancies })
  Checklist {
    flags: found.filter(it => not is_waved_away(wedding, it) and not is_routine(wedding.plan, it)),
    unseated: wedding.plan.unseated().size,
    waved_away: found.count(it => is_waved_away(wedding, it)),
  }
}
