import site
import widgets/shortcuts
import widgets/toasts
import widgets/tooltips
import ./game
import ./keys
import ./views/chart_table { ChartTable }
import ./views/fix_form { FixForm }
import ./views/helm { Helm, Report }
import ./views/help { Help }
import ./views/log_strip { LogStrip }
import ./views/lookout { Lookout }
import ./views/masthead { Masthead }
import ./views/outcome { Outcome }

const config = site.Config { base: "./", render: :in_browser }

// No handler gets round the journal's claims by saving in some other way.
claim never uses Storage.set except [game.record, game.show_overlay, game.show_heights]

view Page() {
  var listener = shortcuts.Listener()

  <main
    class="game"
    on.keydown={
      if @listener.press(event, keys.commands()) is some(action) { keys.run(action, event.repeat) }
    }
  >
    <Masthead/>
    <Deck key="{game.ticket.number} {game.ticket.weather.name}"/>
    <Help/>
    <toasts.ToastList/>
    <tooltips.Tooltips popup_class="tip" delay={600ms}/>
  </main>
}

// Everything that starts afresh with each voyage.
view Deck() {
  <div class="bridge">
    <Lookout/>
    if game.voyage.verdict is some(verdict) {
      <Outcome verdict={verdict}/>
    } else {
      <Report/>
      <Helm/>
      <FixForm/>
    }
  </div>
  <div class="desk">
    <ChartTable/>
    <LogStrip/>
  </div>
}
