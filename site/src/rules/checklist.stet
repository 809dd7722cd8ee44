// What's worth a look, for going over away from the screen.
import ./concerns { Concern, is_routine }
import ./waivers { is_waved_away }
import ./wedding { Wedding }

pub data Checklist { flags: List<Concern>, unseated: Int, waved_away: Int }

pub fn of(wedding: Wedding) -> Checklist {
  // Who is kept apart is never printed, and even a count would hint at it. So the flags are found
  // in a wedding that has no feuds.
  found = concerns.find(Wedding { plan: wedding.plan, vacancies: wedding.vacancies })
  Checklist {
    flags: found.filter(it => not is_waved_away(wedding, it) and not is_routine(wedding.plan, it)),
    unseated: wedding.plan.unseated().size,
    waved_away: found.count(it => is_waved_away(wedding, it)),
  }
}
