import site
import ./game
import ./views/chart_table { ChartTable }
import ./views/fix_form { FixForm }
import ./views/helm { Helm, Report }
import ./views/log_strip { LogStrip }
import ./views/lookout { Lookout }
import ./views/outcome { Outcome }

const config = site.Config { base: "./", render: :in_browser }

view Page() {
  <main class="game">
    <header class="masthead"><h1>"Where Has the Whale Drifted?"</h1></header>
    <div class="bridge">
      <Lookout/>
      if game.voyage.verdict is some(verdict) {
        <Outcome verdict={verdict}/>
      } else {
        <Report/>
        <Helm/>
        <FixForm/>
      }
    </div>
    <div class="desk">
      <ChartTable/>
      <LogStrip/>
    </div>
  </main>
}
