// The day slider, the button that plays through the two weeks, and the day on which strokes land.
import browser
import icons { Icon }
import ./calendar { Day, Minute, last_day, last_minute, minutes_a_day }
import ./studio

// The slider moves by this many minutes, which is fine enough for growth to look smooth.
const notch = 30
const seconds_a_day = 1.0

// In pixels, just over half of the timeline's greatest height, which is 124 on a phone.
const half_height = 64

// The page opens a few days in, so that the very first stroke blooms under the brush.
pub var now: Minute = 5 * minutes_a_day
pub var is_playing = false
pub var lands_on: Day = 0

pub fn go_to(minute: Int) {
  @is_playing = false
  @now = minute.clamp(0, last_minute)
}

// This never goes back, and doesn't stop the playing.
pub fn skip_ahead_to(minute: Minute) { @now = max(@now, minute) }

pub fn play_or_pause() {
  if @now == last_minute { @now = 0 }
  @is_playing = not @is_playing
}

pub fn play_from_start() {
  @now = 0
  @is_playing = true
}

task play {
  run while @is_playing

  var last_frame = await Window.next_frame()
  while @now < last_minute {
    frame = await Window.next_frame()

    // A hidden tab gets no frames, and shouldn't come back to find the show over.
    seconds = min(frame - last_frame, 250.0) / 1000.0
    last_frame = frame
    minutes = seconds / seconds_a_day * F64(minutes_a_day)
    @now = (F64(@now) + minutes).round().to_int_clamped(0, last_minute)
  }

  @is_playing = false
}

pub view Timeline() {
  // Whether it's on the screen and mostly in the upper half, which leaves more room below it.
  // layout.css then moves the messages there.
  var is_high = false

  // The area that's watched reaches above the screen, so that half of the timeline is still in it
  // until the last of it has scrolled off.
  fn watch_height(section: HTMLElement) {
    IntersectionObserver(
      changes => @is_high = changes.last().map(last => last.intersection_ratio >= 0.5) == true,
      root_margin: "{half_height}px 0px -50% 0px",
      threshold: 0.5,
    ).observe(section)
  }

  <section
    class="timeline"
    class.high={@is_high}
    aria-label="Two weeks of growth"
    on.mount={watch_height(element)}
  >
    <button class="primary" on.click={play_or_pause()}>
      if @is_playing {
        <Icon name={icons.pause}/>
        "Pause"
      } else if @now == last_minute {
        <Icon name={icons.rotate_ccw}/>
        "Replay"
      } else {
        <Icon name={icons.play}/>
        "Grow"
      }
    </button>
    <div class="days">
      <input
        type="range"
        aria-label="Day"
        aria-describedby="landings"
        aria-valuetext={calendar.describe(@now)}
        min="0"
        max={last_minute}
        step={notch}
        value={@now}
        on.input={go_to(value)}
      />
      <div class="numbers" aria-hidden="true">
        for day in 0..=last_day {
          <span
            class.today={day == calendar.day_of(@now)}
            class.landing={studio.landing_days.any(landing => landing == day)}
          >
            "{day}"
          </span>
        }
      </div>
      <p id="landings" hidden>
        for day in studio.landing_days { "Strokes land on day {day}. " }
      </p>
    </div>
    <p class="date">{calendar.describe(@now)}</p>
    <div class="lands">
      <label for="lands-on">"Lands on"</label>
      <select id="lands-on" value={@lands_on} on.change={@lands_on = value}>
        for day in 0..last_day {
          <option value={day}>"Day {day}"</option>
        }
      </select>
    </div>
  </section>
}
