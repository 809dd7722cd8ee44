// The checklist on paper. Like the rest of the sheet, it can read only what it's handed.
import ../rules/checklist { Checklist }
import ../rules/plan { Plan }
import ../wording

pub view ChecklistSheet(listed: Checklist, plan: Plan) {
  <div class="checklist">
    <p class="tally">{wording.things_to_look_at(listed.flags.size)}</p>
    for at, flag in listed.flags key flag {
      <p class="thing">
        <span class="box"></span>
        <b class="number">"{at + 1}"</b>
        <span class="words">{wording.headline(plan, flag)}</span>
      </p>
    }
    <div class="remarks">
      if listed.unseated > 0 {
        <p>"{listed.unseated.with_noun("guest is", "guests are")} still unseated."</p>
      }
      if listed.waved_away > 0 {
        <p>"Not listed: {wording.said_to_be_fine(listed.waved_away)}."</p>
      }
    </div>
  </div>
}
