// The small pieces that show a line, wherever it appears.
import ../../share/soundex

pub view SoundCode(surname: Str) { <code class="sound-code">{soundex.code(surname)}</code> }
