// The screen for who knows whom, and who would rather not.
import ./circle_list { CircleList }
import ./feud_list { FeudList }

pub view Ties() {
  <main class="flow">
    <div class="columns" style.--column-width="23rem"><CircleList/><FeudList/></div>
  </main>
}
