import widgets/toasts
import widgets/tooltips
import ./chart/chart { Chart }
import ./views/editors { Editors }
import ./views/notice { Notice }
import ./views/race_form { RaceForm }
import ./views/splits_table { SplitsTable }
import ./views/summary { Summary }
import ./views/top_bar { TopBar }

view Page() {
  <div class="page">
    <TopBar/>
    <main>
      <div class="inputs"><RaceForm/><Editors/></div>
      <div class="results">
        <section class="panel overview" aria-label="Your plan"><Summary/><Chart/><Notice/></section>
        <SplitsTable/>
      </div>
    </main>
    <toasts.ToastList/>
    <tooltips.Tooltips/>
  </div>
}
