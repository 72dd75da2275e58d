// The dialog that lists the levels, with the stars that each has earned.
import icons { Icon }
import locale
import ./levels/campaign
import ./levels/daily { daily_level }
import ./modal { Modal }
import ./play
import ./rules/level { Hour, Level }
import ./saved/best_scores
import ./stars { Stars }
import ./your_skies { YourSkies }

pub view Picker(on.close, on.make) {
  var daily = locale.local_date(Clock.now()).map(today => daily_level(today))
  live earned = campaign.levels.sum(level => best_scores.value.stars(level))

  <Modal title="Choose a sky" on.close={on.close()}>
    <p class="lead">
      <span id="earned">"You have {@earned} of {campaign.levels.size * 3} stars."</span>
      <button on.click={on.make()}><Icon name={icons.pencil}/>"Make a sky"</button>
    </p>
    for hour in Hour.all {
      <h3>{hour.title}</h3>
      <div class="tiles">
        for index, level in campaign.levels key index {
          if level.hour != hour { continue }
          <Tile level={level} mark="{index + 1}" on.choose={on.close()}/>
        }
      </div>
    }
    if @daily is some(level) {
      <h3>"A new one every day"</h3>
      <div class="daily"><Tile level={level} mark="Today" on.choose={on.close()}/></div>
    }
    <h3>"Your skies"</h3>
    <YourSkies on.choose={on.close()} on.edit={on.make()}/>
  </Modal>
}

view Tile(level: Level, mark: Str, on.choose) {
  live stars = best_scores.value.stars(level)
  live is_current = level == play.level

  <button
    class="plain tile {level.hour.name}"
    aria-label="{level.title}, {@stars.with_noun("star", "stars")}"
    aria-current={if @is_current { "true" } else { "false" }}
    autofocus={@is_current}
    on.click={
      play.open_built_in(level)
      on.choose()
    }
  >
    <b>{mark}</b>
    <span class="title">{level.title}</span>
    <Stars count={@stars}/>
  </button>
}
