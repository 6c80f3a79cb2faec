// Where the camera is, and its swings from one place to another.
import math { pi, tau }
import extra/gestures
import ./paint/camera { Camera }
import ./paint/town { square_radius, town_radius }
import ./rules/client { Client }
import ./rules/errand { Errand }

pub const whole_town = Camera { span: town_radius * 1.04 }
pub const square = Camera { span: square_radius * 1.02 }

// From here the welcome screen looks into its teacup.
pub const opening = looking_in(-0.95)

pub fn outside(client: Client) -> Camera {
  if client is :citizen(errand) { best_side(errand) } else { looking_in(-0.3) }
}

// The side from which an errand's solid is easiest to recognize.
table best_side(errand: Errand) -> Camera {
  :rug               => looking_in(1.05)
  :door              => looking_in(1.75)
  :table or :pond    => looking_in(0.6)
  :wheels            => looking_in(-0.7)
  :stable or :stools => looking_in(-0.4, tilt: 0.95)
  :statue            => looking_in(0.4, tilt: 0.8)
  else               => looking_in(-0.3)
}

fn looking_in(yaw: F64, tilt: F64 = 1.17) -> Camera { Camera { yaw, tilt, span: 2.4, depth: 1.0 } }

var start = opening
var goal = opening

// A swing is under way while `progress` is between 0 and 1.
var progress = 1.0
var duration = 1.0

// From outside, the view drifts round the solid, which makes its shape easier to read.
var is_drifting = not prefers_stillness()

pub live camera = @start + (@goal - @start) * eased(@progress)

pub fn eased(share: F64) -> F64 {
  t = share.clamp(0.0, 1.0)
  t * t * (3.0 - 2.0 * t)
}

pub fn swing_to(target: Camera, seconds: F64, delay: F64 = 0.0) {
  // However far the view has turned, it comes back by the shorter way.
  @start = Camera { ..@camera, yaw: (@camera.yaw + pi).floor_mod(tau) - pi }
  @goal = target
  @is_drifting = target.depth > 0.0 and not prefers_stillness()
  @duration = if prefers_stillness() { 0.001 } else { seconds }
  @progress = -delay / @duration
}

fn prefers_stillness() -> Bool { Window.matches_media("(prefers-reduced-motion: reduce)") }

pub fn advance(seconds: F64) {
  @progress = min(@progress + seconds / @duration, 1.0)

  if @is_drifting { @goal.yaw -= 0.1 * seconds }
}

// The camera partly follows a revealed solid up and down, so that none of it leaves the picture.
pub fn follow(height: F64) { @goal.aim = 0.6 * height }

// Turns and zooms the view by hand. It stays above the plane.
pub fn steer(motion: gestures.Motion) {
  // A drag can outlast the reveal, and mustn't tip the flat view that comes next.
  if @goal.depth == 0.0 { return }

  @goal.yaw -= motion.dx * 0.008
  @goal.tilt = (@goal.tilt - motion.dy * 0.006).clamp(0.0, 1.52)
  @goal.span = (@goal.span / motion.scale).clamp(1.6, 1.3 * town_radius)
  @is_drifting = false
}
