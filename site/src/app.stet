import site
import ./views/chart_table { ChartTable }

const config = site.Config { base: "./", render: :in_browser }

view Page() {
  <main class="game">
    <header class="masthead"><h1>"Where Has the Whale Drifted?"</h1></header>
    <ChartTable/>
  </main>
}
