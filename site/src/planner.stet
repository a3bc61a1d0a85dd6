// The controls for an evening.
import icons { Icon }

import ./rules/calendar { Weather }
import ./rules/plan { Approach, Drill, Plan, Ration, for_neighbor }
import ./rules/season { Move }
import ./state/asking
import ./state/game
import ./state/projector
import ./warning { Warning }
import ./words/choices

const rations: [Ration; 5] = [0, 1, 2, 3, 4]
const drills: [Drill?; 4] = [none, :lure, :crickets, :live_mouse]

view WeatherIcon(weather: Weather) {
  match weather {
    :clear => <Icon name={icons.moon_star}/>
    :cloudy => <Icon name={icons.cloud_moon}/>
    :windy => <Icon name={icons.wind}/>
    :rain => <Icon name={icons.cloud_rain}/>
  }
}

pub view Planner() {
  <Heading/>

  // Each morning's warning is a new one, so that it's announced and brought into view again.
  <Warning key={game.now.tonight()}/>
  if game.now.is_critical { return }
  if game.now.is_winter() { <WinterPlan/> } else { <AutumnPlan/> }
}

view Heading() {
  live night = game.now.tonight()

  <hgroup class="tonight">
    if game.now.is_winter() {
      <h2>"Winter"</h2>
      <p>{calendar.date_of(@night)}</p>
    } else {
      <h2>"Night {@night} " <small>"of {calendar.last_autumn_night}"</small></h2>
      <p>
        "{calendar.date_of(@night)} · " <WeatherIcon weather={game.now.forecast}/>
        " {game.now.forecast.label}"
      </p>
    }
  </hgroup>
}

view AutumnPlan() {
  <RationPicker/>
  <ApproachPicker/>
  if game.now.is_free {
    <p class="weather-note">{choices.weather_note(game.now.forecast)}</p>
  } else {
    <DrillPicker/>
  }
  <div class="moves">
    if game.now.can_open_door {
      <button disabled={projector.showing is not none} on.click={asking.ask(:open_door)}>
        "Open the door"
      </button>
    }
    if game.now.can_step_away {
      <button
        disabled={projector.showing is not none}
        on.click={asking.ask(:leave_early(for_neighbor(game.tonight.ration)))}
      >
        "Leave her until spring"
      </button>
    }
    <div class="nights">
      <MainButton label="Let the night pass" move={:spend_night(game.tonight)}/>
      // With `disabled`, it would lose the keyboard's focus at every press.
      <button
        aria-describedby="keep-up-hint"
        aria-disabled={projector.showing is not none}
        on.click={game.keep_up(game.tonight)}
      >
        "Keep this up"
      </button>
    </div>
    <small id="keep-up-hint">
      "“Keep this up” spends up to five nights on the plan you've picked, and stops early for news, "
      "a warning, or new advice from Morag."
    </small>
  </div>
}

view WinterPlan() {
  if game.now.is_free {
    <p>
      "The frost has come, and your part is over. A neighbor will stock the shelf each night, and "
      "call you if the scale ever shows her too light."
    </p>
    <RationPicker/>
  } else {
    <p>"It's too cold to let her out now. She'll winter in the aviary, and be well fed."</p>
  }
  <div class="moves">
    <MainButton label="Wait for spring" move={:step_away(game.tonight.ration)}/>
  </div>
}

view MainButton(label: Str, move: Move) {
  <button class="primary" on.click={game.play_or_skip(move)}>
    if projector.showing is none { {label} } else { "Skip ahead" }
  </button>
}

view RationPicker() {
  live hint =
    choices.ration_hint(game.tonight.ration, game.now.is_free, game.now.would_dare(game.tonight))

  <Picker legend="Mice on the shelf" hint={@hint}>
    for ration in rations {
      if ration == 0 and game.now.is_winter() { continue }
      <button
        aria-label={ration.with_noun("mouse", "mice")}
        aria-pressed={game.tonight.ration == ration}
        on.click={game.choose(Plan { ..game.tonight, ration })}
      >
        "{ration}"
      </button>
    }
  </Picker>
}

view ApproachPicker() {
  <Picker
    legend="Where you'll be"
    hint={choices.approach_hint(game.tonight.approach, game.now.is_free)}
  >
    for approach in Approach.all {
      <button
        aria-pressed={game.tonight.approach == approach}
        on.click={game.choose(Plan { ..game.tonight, approach })}
      >
        {choices.approach_label(approach)}
      </button>
    }
  </Picker>
}

view DrillPicker() {
  <Picker legend="Practice hunt" hint={choices.drill_hint(game.tonight.drill)}>
    for i, drill in drills key i {
      <button
        aria-pressed={game.tonight.drill == drill}
        on.click={game.choose(Plan { ..game.tonight, drill })}
      >
        {choices.drill_label(drill)}
      </button>
    }
  </Picker>
}

view Picker(legend: Str, hint: Str, children: view()) {
  <fieldset class="picker" disabled={projector.showing is not none}>
    <legend>{legend}</legend>
    <div class="segmented">children()</div>
    <small>{hint}</small>
  </fieldset>
}
