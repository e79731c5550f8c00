// Pieces that the charts share.
import ./axis { Axis }

// A layer that stretches with its chart, for paths from `axis.line`.
pub view Stretched(children: view()) {
  <svg class="stretched" viewBox="0 0 100 100" preserveAspectRatio="none">children()</svg>
}

pub view Rule(y: Str, ...line) {<line x1="0" x2="100%" y1={y} y2={y} .../>}

pub view TimeGrid(seconds: Axis, most: Int, has_labels: Bool = true) {
  for index, tick in seconds.ticks(most) key index {
    x = seconds.at(tick)
    <line class="grid" x1={x} x2={x} y1="0" y2="100%"/>
    if has_labels {
      <text class="tick time" x={x} y="100%" dy="15">"{tick} s"</text>
    }
  }
}
