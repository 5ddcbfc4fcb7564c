// How a hooked trout moves.
import ../rules/patterns { Pattern }
import ./habitat { Setting }

// `pattern` is what hooked it, and `setting` is where its lie was.
pub data Struggle { pattern: Pattern, setting: Setting }
