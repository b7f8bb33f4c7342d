// The view of the map, which a person can move or can set to follow a plow team.
import shading { Vec2, vec2 }
import extra/gestures { Motion }
import widgets/toasts
import ../picture/figures { Figure }
import ../picture/viewport { Viewport }
import ../rules/dates { first_date }
import ./lenses
import ./state

pub var viewport = Viewport()
pub var is_following = false

// A team is known from one frame to the next by its seed.
var followed: F32? = none

var followed_since = first_date

// One frame may pass a change that grasses the last field, and another that plows it up again.
task stop_when_nothing_is_plowed {
  run while @is_following
    and (not state.world.farm.estate.has_plowed_field()
      or state.world.history.goes_to_grass(@followed_since, state.world.date()))

  stop_following()
}

pub fn move(motion: Motion, screen: Vec2) {
  to = vec2(F32(motion.x), F32(motion.y))
  @viewport.shift(to - vec2(F32(motion.dx), F32(motion.dy)), to, F32(motion.scale), screen)
  @is_following = false
}

pub fn zoom_by(scale: F32) {
  @viewport.zoom_by(scale)
  @is_following = false
}

pub fn show_all() {
  @viewport.show_all()
  @is_following = false
}

pub fn center_on(at: Vec2) { @viewport.center_on(at) }

pub fn stop_following() { @is_following = false }

pub fn start_over() { (@viewport, @is_following) = (Viewport(), false) }

pub fn toggle_following() {
  if @is_following { return show_all() }
  if not state.world.farm.estate.has_plowed_field() {
    return toasts.show("No field is plowed, so there's no team to follow.")
  }

  (@is_following, @followed_since) = (true, state.world.date())
  state.set_pace(:furrows)
  lenses.pick(:seasons)
  state.skip_to_plowing()
}

// Keeps up with the same team until its work is done, and then picks the nearest.
pub fn follow(crowd: [Figure], seconds: F32) {
  state.skip_to_plowing()
  teams = crowd.filter(figure => figure.kind == :team)
  nearest = teams.min_by(team => (team.at - @viewport.center).length().to_int_clamped())
  team = teams.first_where(team => team.seed == @followed) else nearest else return
  @followed = team.seed
  @viewport.close_in(team.at, min(seconds * 3, 1))
}
