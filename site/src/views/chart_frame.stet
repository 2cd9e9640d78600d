// The frame that zooms and pans the chart.
import extra/zoomable { Zoomable }
import ../game
import ../paint/panning
import ./border { Border }

pub var zoom = zoomable.Zoom.new()
pub live is_zoomed = @zoom.scale > 1.0

task show_all_of_each_voyage {
  restart on game.ticket

  @zoom = zoomable.Zoom.new()
}

pub fn show_pin() {
  if game.can_trace and game.tracing.pin is some(pin) { @zoom = panning.showing(@zoom, pin.square) }
}

pub view ChartFrame(children: view()) {
  <Zoomable label="Chart" most={4.0} zoom={edit @zoom}>
    <div class="sheet">children()</div>
  </Zoomable>
  if @is_zoomed { <Border zoom={@zoom}/> }
}
