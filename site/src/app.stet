import site
import widgets/toasts
import ./game
import ./views/chart_table { ChartTable }
import ./views/fix_form { FixForm }
import ./views/helm { Helm, Report }
import ./views/log_strip { LogStrip }
import ./views/lookout { Lookout }
import ./views/masthead { Masthead }
import ./views/outcome { Outcome }

const config = site.Config { base: "./", render: :in_browser }

view Page() {
  <main class="game">
    <Masthead/>
    <Deck key="{game.ticket.number} {game.ticket.weather.name}"/>
    <toasts.ToastList/>
  </main>
}

// Everything that starts afresh with each voyage.
view Deck() {
  <div class="bridge">
    <Lookout/>
    if game.voyage.verdict is some(verdict) {
      <Outcome verdict={verdict}/>
    } else {
      <Report/>
      <Helm/>
      <FixForm/>
    }
  </div>
  <div class="desk">
    <ChartTable/>
    <LogStrip/>
  </div>
}
