// The bridge that's being played, and the moves made on it so far.
import ./layout { Layout }
import ./levels { levels }

pub var level_index = 0
pub live level = levels[@level_index]
pub live works = @level.start()
pub live layout = Layout(@level.start().plan.value)
