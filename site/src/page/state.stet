// The one world that the page shows. Only this file can write to it, so every handler and task is
// held to the claims of World's methods. Keep it that way: have each function here call one of
// those methods, and never assign another world.
import ../rules/calendar { Pace }
import ../rules/dates { Date }
import ../rules/estate { Estate }
import ../rules/hillside
import ../rules/parishes { Parish }
import ../rules/world { World }

pub var world = first_world()

fn first_world() -> World { World.new(hillside.soils(), Parish.patchwork.estate()) }

pub fn advance(seconds: F64) { @world.advance(seconds) }

pub fn skip_to_plowing() { @world.skip_to_plowing() }

pub fn set_pace(pace: Pace) { @world.set_pace(pace) }

pub fn jump_to(date: Date) { @world.jump_to(date) }

pub fn continue_jump() { @world.continue_jump() }

pub fn set_estate(take estate: Estate) { @world.set_estate(estate) }

pub fn drop_changes_ahead() { @world.drop_changes_ahead() }

pub fn start_over(parish: Parish) { @world.start_over(hillside.soils(), parish.estate()) }
