// The state of the editor, and what the commissioner can do to it. Nothing here uses a port.
import ./league { League }

// The state is copied for every key, so its large parts are frozen.
pub data App { league: Frozen<League> }

pub fn App.new(take season: League) -> App { App { league: Frozen.of(season) } }
