import site
import ./views/chart_table { ChartTable }
import ./views/helm { Helm, Report }
import ./views/log_strip { LogStrip }

const config = site.Config { base: "./", render: :in_browser }

view Page() {
  <main class="game">
    <header class="masthead"><h1>"Where Has the Whale Drifted?"</h1></header>
    <div class="bridge">
      <Report/>
      <Helm/>
    </div>
    <div class="desk">
      <ChartTable/>
      <LogStrip/>
    </div>
  </main>
}
