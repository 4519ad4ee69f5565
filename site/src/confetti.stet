// A burst of dots in the colors of the circle that has just closed.
import ./circle { Circle }

const dot_count = 48
const golden_angle = 137.5

pub view Confetti(circle: Circle) {
  <div class="confetti" aria-hidden="true">
    for dot in 0..dot_count {
      <i
        class="color-{circle.pieces[dot % circle.pieces.size].color.name}"
        style.--angle="{F64(dot) * golden_angle}deg"
        style.--throw="{90 + dot * 3}px"
      ></i>
    }
  </div>
}
