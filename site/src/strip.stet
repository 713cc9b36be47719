// A line drawn from left to right, with what still runs in the line's color.
import icons { Icon }
import ../../share/network { Line, Network, Track }
import ../../share/track { Stretch }
import ./links { link }

// `here` is the position of a stop to point out, and the sections that can't be reached from it are
// faded. `over_track` is drawn on top of each stretch.
pub view Strip(network: Network, line: Line, here: Int? = none, over_track: view(Stretch)) {
  <div class="strip-frame">
    <ol class="strip line-{line.color.name}" aria-label="Stops on line {line.number}">
      for position, stop in line.stops key stop.stop_id {
        is_served = line.section_at(position) is not none
        <li
          class.turn={stop.can_turn}
          class.unserved={not is_served}
          class.section-end={is_section_end(line, position)}
          class.out-of-reach={
            is_served and here is some(at) and line.section_at(at) != line.section_at(position)
          }
          aria-current={if here == position { "location" }}
        >
          <a class="name" href={link(:stop(stop.stop_id), network.forecast_for)}>
            {network.stop_name(stop.stop_id)}
          </a>
          <span class="dot" role="img" aria-label={stop_label(is_served, stop.can_turn)}></span>
          if position + 1 < line.stops.size {
            <TrackMark track={network.track_after(line, position)}/>
            over_track(line.stretch_after(position))
          }
        </li>
      }
    </ol>
  </div>
}

pub fn is_section_end(line: Line, position: Int) -> Bool {
  line.sections.any(section => position == section.first or position == section.last)
}

pub table stop_label(is_served: Bool, can_turn: Bool) -> Str {
  true  | true  => "Turning point"
  true  | false => "Stop"
  false | true  => "Turning point with no trams"
  false | false => "Stop with no trams"
}

pub view TrackMark(track: Track) {
  <span class="track {track.name}">
    if track is :blocked {
      <span class="barrier" role="img" aria-label="Blocked"><Icon name={icons.x}/></span>
    }
  </span>
}

pub view Legend() {
  <ul class="legend line-slate" aria-label="Key to the drawings">
    <li><TrackMark track={:running}/>"Trams run"</li>
    <li><TrackMark track={:blocked}/>"Blocked"</li>
    <li><TrackMark track={:unused}/>"Clear, but no trams"</li>
    <li class="turn"><span class="dot"></span>"Turning point"</li>
  </ul>
}
