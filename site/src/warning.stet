// The warning that a habit may be forming.
import ./lure { Lure }

pub view Warning(lures: [Lure]) {
  if not lures.is_empty() {
    <div class="forming">
      for one in lures { <p>"A habit may be forming: you keep taking {one.line}."</p> }
    </div>
  }
}
