// The strip of lamps, which has one for each person, in score order.
import ../plan
import ../rules/outline { Glow, Lamp }
import ../rules/roster { Section }
import ../rules/time_text { duration }

pub view Strip(lamps: [Lamp]) {
  <div class="strip" aria-hidden="true">
    for section in Section.all {
      <span class="bank" style.--lamps={section.players().size}>
        for player in section.players() { <Bulb lamp={lamps[Int(player)]}/> }
      </span>
    }
  </div>
}

// A lamp that's both green and amber is amber for the share of the time that its player waits.
view Bulb(lamp: Lamp) {
  <i
    class="lamp"
    data-glow={lamp.glow().name}
    data-player={lamp.player.name}
    data-tip={caption(lamp)}
    style.--amber="{100 * lamp.waiting / max(1, lamp.playing + lamp.waiting)}%"
  ></i>
}

// What a strip's tooltips say, for someone who has no pointer to rest on it.
pub view Captions(lamps: [Lamp]) {
  <ul class="captions">
    for lamp in lamps { <li class.waits={lamp.waiting > 0}>{caption(lamp)}</li> }
  </ul>
}

fn caption(lamp: Lamp) -> Text {
  doing = match lamp.glow() {
    :playing => "plays {duration(lamp.playing)}"
    :waiting => "waits {duration(lamp.waiting)}"
    :both => "plays {duration(lamp.playing)}, waits {duration(lamp.waiting)}"
    :unlit => "not here"
  }

  "{lamp.player.full_name(plan.soloist)}, {lamp.player.chair(plan.soloist)}: {doing}"
}

// The sections' names, which line up with the strips below them.
pub view SectionNames() {
  <div class="strip" aria-hidden="true">
    for section in Section.all {
      <span
        class="bank name"
        style.--lamps={section.players().size}
        data-tip={section.title(plan.soloist)}
      >
        {section.short}
      </span>
    }
  </div>
}

table meaning(glow: Glow) -> Str {
  :playing => "Playing"
  :waiting => "Waiting"
  :both    => "Some of each"
  :unlit   => "Not yet called, or released"
}

pub view Legend() {
  <ul class="legend" aria-label="What the lamps mean">
    for glow in Glow.all {
      <li><i class="lamp" data-glow={glow.name}></i>{meaning(glow)}</li>
    }
  </ul>
}
