// The small pictures that stand for a sky or a window on every screen.
import icons { Icon }
import ../../share/hours { Hour, Span, clock }
import ../../share/job { Need }
import ../../share/sky { Sky }

pub view SkyIcon(sky: Sky) {
  match sky {
    :overcast => <Icon name={icons.cloudy}/>
    :hazy => <Icon name={icons.cloud_moon}/>
    :clear => <Icon name={icons.moon}/>
    :pristine => <Icon name={icons.sparkles}/>
  }
}

pub view NeedBadge(needs: Need) {
  <span class="badge sky-{needs.name}">
    <SkyIcon sky={needs}/>
    if needs is :pristine { {needs.label} } else { "{needs.label} or better" }
  </span>
}

// The chance of the forecast or an outlook, to follow its name.
pub view Odds(chance: Int) { <span class="odds">"{chance}%"</span> }

// Shows where in the night a window falls.
pub view WindowBar(window: Span, hours: Span) {
  <span class="window">
    {window.label()}
    <span class="bar wide-only" aria-hidden="true">
      for hour in hours.from..hours.to { <i class.open={window.has(hour)}></i> }
    </span>
  </span>
}

// A chart's columns can be narrow, so this leaves off the minutes.
pub view HourLabel(hour: Hour) { "{clock(hour).first_bytes(2)}h" }
