// The panels that float over the map.
import icons { Icon }
import widgets/dialog
import ./foreman
import ./game { Pace }
import ./hand
import ./tools { Tool }

pub view Progress() {
  <section class="panel progress" aria-label="Progress">
    <h1>"Moving the Whole Town"</h1>
    <ul>
      <li class.urgent={game.counts.on_brink > 0}><b>{game.counts.on_brink}</b>" on the brink"</li>
      <li><b>{game.counts.waiting}</b>" to go"</li>
      <li><b>{game.counts.rolling}</b>" rolling"</li>
      <li><b>{game.counts.parked}</b>" parked"</li>
      <li><b>{game.counts.home}</b>" home"</li>
    </ul>
    <progress
      aria-label="Houses home"
      max={game.counts.total()}
      value={game.counts.home}
    ></progress>
  </section>
}

pub view Paces() {
  <div class="segmented" role="group" aria-label="Pace">
    for choice in Pace.all {
      <button
        class="icon"
        aria-label={choice.label}
        data-tip={choice.label}
        aria-pressed={game.pace == choice}
        on.click={game.set_pace(choice)}
      >
        match choice {
          :paused => <Icon name={icons.pause}/>
          :steady => <Icon name={icons.play}/>
          :hurried => <Icon name={icons.fast_forward}/>
        }
      </button>
    }
  </div>
}

pub view Tools() {
  <div class="panel tools" role="group" aria-label="Tools">
    for tool in Tool.all {
      <button
        class="ghost"
        data-tip={tool.tip}
        aria-pressed={hand.tool == tool}
        on.click={hand.choose(tool)}
      >
        match tool {
          :look => <Icon name={icons.hand}/>
          :street => <Icon name={icons.house_plus}/>
          :road => <Icon name={icons.route}/>
          :widen => <Icon name={icons.expand}/>
          :parking => <Icon name={icons.square_parking}/>
        }
        {tool.label}
      </button>
    }
    <button class="ghost" data-tip="Take back your latest work" on.click={hand.undo()}>
      <Icon name={icons.undo_2}/>
      "Undo"
    </button>
  </div>
}

pub view SurveyorSwitch() {
  <label class="surveyor" data-tip="The surveyor does the works whenever you leave off for a while">
    <input
      type="checkbox"
      role="switch"
      checked={game.valley.has_surveyor}
      on.change={game.set_surveyor(checked)}
    />
    "Surveyor"
  </label>
}

// The house that's selected, or else what to do next.
pub view Foreman() {
  <section class="panel foreman" aria-label="Foreman">
    if game.selected is some(id) {
      <Selected id={id}/>
    } else if game.valley.history.finished is some(seconds) {
      <p><b>{foreman.farewell(game.valley.town, seconds)}</b></p>
      <button class="primary" on.click={game.next_town()}>"Move another town"</button>
    } else {
      <p>{foreman.advice(game.valley.town, game.valley.planner)}</p>
    }
  </section>
}

view Selected(id: Int) {
  live one = game.valley.town.houses[id]

  <p>
    <b>"{foreman.name_of(game.valley.town, id)}, {@one.width} m wide. "</b>
    if game.is_choosing {
      match hand.prospect {
        none => "Tap a staked lot for it."
        some((_, :way(_))) => "It can have this lot."
        some((_, :refused(refusal))) => "{refusal.message}"
      }
    } else {
      {foreman.status_of(game.valley.town, game.valley.planner, id)}
    }
  </p>
  <div class="orders">
    if @one.way_in is not none {
      <button class="small" on.click={game.release_lot()}>"Release"</button>
    }
    if @one.is_waiting() {
      <button class="small" aria-pressed={game.is_choosing} on.click={hand.start_choosing()}>
        "Choose lot"
      </button>
    }
    if not @one.is_home() {
      <label>
        <input
          type="checkbox"
          role="switch"
          checked={game.is_flagged}
          on.change={game.set_flag(checked)}
        />
        "Send first"
      </label>
    }
    <button class="small" disabled={game.is_following} on.click={game.follow_selected()}>
      "Follow"
    </button>
    <button class="ghost icon" aria-label="Close" on.click={game.select(none)}>
      <Icon name={icons.x}/>
    </button>
  </div>
}

pub view Restart() {
  <button
    class="ghost icon"
    aria-label="Another town"
    data-tip="Another town"
    on.click={
      if await dialog.confirm("Leave this town, and start on another?", accept: "Start") {
        game.next_town()
      }
    }
  >
    <Icon name={icons.rotate_ccw}/>
  </button>
}
