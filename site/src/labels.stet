// The small pieces that label a line or a post, wherever it appears.
import avatar { Avatar }
import icons { Icon }
import locale
import ../../share/line { Line }
import ../../share/soundex

pub view SoundCode(surname: Str) { <code class="sound-code">{soundex.code(surname)}</code> }

pub view LineLabel(line: Line) {
  <p class="line-label">
    <span><strong>{line.surname}</strong> " " <SoundCode surname={line.surname}/></span>
    <span><Icon name={icons.map_pin}/>{line.county}</span>
    <span><Icon name={icons.calendar_range}/>{line.years()}</span>
  </p>
}

pub view Byline(name: Str, at: Moment, is_edited: Bool = false) {
  <p class="byline">
    <Avatar name={name}/>
    <strong>{name}</strong>
    <span class="muted">
      {locale.moment_date(at, :long)} if is_edited { ", edited" }
    </span>
  </p>
}

pub table members_matching(count: Size) -> Text {
  0    => "No members match yet"
  1    => "1 member matches"
  else => "{count} members match"
}
