import json
import random { Rng }
import test_tabs { BrowserTab, css }
import ./helpers { choose, ground, hold, is_hinted, link_to, open_game, open_list, remove_by }
import ./made/entries { Entry }
import ./made/helpers as made { first_drop, made_level, par_four }
import ./rules/game { Game }
import ./rules/scores { Scores }
import ./rules/sky { Direction }
import ./words { describe_ground, describe_layer }

with test_tabs

// The first three levels have three layers each.
type Index = Size where it < 3

// So do these. Two are one sky under two names, and two share a name with the first level.
const made_skies: List<(Text, Text)> = [
  ("First Drop", first_drop),
  ("Virga", first_drop),
  ("First Drop", par_four),
]

type Step =
  | click(Index, Direction)
  | drag(Index, Direction)
  | grab(Index)
  | peek(Direction)
  | undo
  | restart
  | choose(Index)
  | toggle_sound
  | reload
  | hint
  | switch_tab
  | follow_link(Index)
  | choose_oldest_made
  | remove_latest_made

// A level, with a copy of each game that Undo can go back to.
data History { level: Level, games: List<Game>, is_hinted: Bool = false }

fn History.of(index: Size) -> History {
  History { level: campaign.levels[index], games: [campaign.levels[index].start()] }
}

// A made sky is known by its cells, and any other by its title.
fn score_key(level: Level) -> Text {
  if level.is_made { "made:{level.chart}" } else { level.title }
}

fn History.game(self) -> Game { @games[@games.size - 1] }

// What two tabs should hold, and what the browser should keep.
data Model {
  front: History = History.of(0),
  behind: History = History.of(0),
  kept: History? = none,
  best: Map<Text, Int> = Map(),
  your_skies: List<Level> = [],
}

// An unfinished game in the same sky carries on, under the new name.
fn Model.open_made(edit self, level: Level, earlier: History?) {
  @front = History { level, games: [level.start()] }
  if earlier is some(history) and score_key(history.level) == score_key(level) {
    if history.game().outcome() == :playing { @front = History { ..history, level } }
  }

  @kept = @front
  @your_skies = [level] + @your_skies.filter(other => other.chart != level.chart)
}

fn Model.follow(edit self, step: Step) {
  before = copy @front
  match step {
    :click(layer, direction) | :drag(layer, direction) => {
      var next = @front.game()
      if next.play(Move { layer, direction }) is none { return }
      if next.outcome() == :watered {
        id = score_key(@front.level)
        forfeit = if @front.is_hinted and next.moves.size == @front.level.par { 1 } else { 0 }
        @best[id] = min(next.moves.size + forfeit, @best.get(id) else Int.max_value())
      }

      @front.games.push(next)
    }
    :undo => @front.games.truncate(max(@front.games.size - 1, 1))
    :restart => @front = History { level: @front.level, games: [@front.games[0]] }
    :hint => if @front.game().outcome() == :playing { @front.is_hinted = true }
    :choose(index) => if campaign.levels[index] != @front.level
        or @front.game().outcome() != :playing {
      @front = History.of(index)
    }
    :reload => @front = if @kept is some(kept) and kept.game().outcome() != :watered {
      kept
    } else {
      History.of(campaign.levels.find_where(it => not @best.has(it.title)) else 0)
    }
    :switch_tab => {
      @front = @behind
      @behind = before
    }
    :follow_link(index) =>
      @open_made(made_level(made_skies[index].0, made_skies[index].1), copy @kept)
    :choose_oldest_made => if @your_skies.last() is some(level) { @open_made(copy level, before) }
    :remove_latest_made => if not @your_skies.is_empty() { _ = @your_skies.remove(0) }
    :grab(_) | :peek(_) | :toggle_sound => {}
  }

  if step is :choose(_) or (@front != before and step is not :reload | :switch_tab) {
    @kept = @front
  }
}

fn perform(tab: BrowserTab, step: Step) {
  match step {
    :click(layer, direction) => {
      arrow = "Slide layer {layer + 1} {direction.name}"
      if tab.is_enabled(arrow) { tab.click(arrow) }
    }
    :drag(layer, direction) => {
      hold(tab, layer + 1, F64(direction.step))
      tab.pointer_up()
    }
    :grab(layer) => {
      hold(tab, layer + 1, 0.2)
      tab.pointer_up()
    }
    :peek(direction) => tab.press("shift+{direction.name}")
    :undo => tab.press("z")
    :restart => tab.press("r")
    :choose(index) => choose(tab, campaign.levels[index].title)
    :toggle_sound => tab.click(css("header button[aria-label^='Turn sound']"))
    :reload => tab.reload()
    :hint => tab.press("h")
    :switch_tab => {}
    :follow_link(index) => tab.visit(link_to(made_skies[index].0, made_skies[index].1))
    :choose_oldest_made => {
      oldest = css("#yours li:last-child .sky")
      open_list(tab)
      tab.click(if tab.is_visible(oldest) { oldest } else { "Close" })
    }
    :remove_latest_made => {
      button = css("#yours li:first-child button", text: "Remove")
      open_list(tab)
      if tab.is_visible(button) { remove_by(tab, button) }
      tab.click("Close")
    }
  }
}

fn saved_skies(tab: BrowserTab) -> List<(Text, Text)> {
  entries = json.try_decode<List<Entry>>(tab.stored(:local, "skies") else "[]")
  (entries else panic("the list can't be read")).map(it => (it.design.name, it.design.chart))
}

fn saved_best(tab: BrowserTab) -> Map<Text, Int> {
  text = tab.stored(:local, "scores") else return Map()
  scores = json.try_decode<Scores>(text) else panic("the scores can't be read")
  scores.best
}

// Nothing here waits for the rain, so each step cuts the last one's short. Returns the best scores.
fn play_through(steps: [Step]) -> Map<Text, Int> {
  var tabs = [open_game(), open_game()], model = Model {}
  for step in steps {
    if step == :switch_tab { tabs.reverse() }
    tab = tabs[0]
    perform(tab, step)
    model.follow(step)
    for i, history in [model.front, model.behind] {
      expect tabs[i].texts(css("h2, #moves")) == [history.level.title, "{history.games.size - 1}"]
      expect is_hinted(tabs[i]) == history.is_hinted
    }

    sky = model.front.game().sky
    expect ground(tab) == describe_ground(sky)
    for layer in 0..sky.layers {
      expect tab.name_of(css(".layer:nth-child({layer + 1})")) == describe_layer(sky, layer)
    }

    expect saved_best(tab) == model.best
    expect saved_skies(tab) == model.your_skies.map(level => (level.title, level.chart))
  }

  model.best
}

fn any_step(edit rng: Rng) -> Step {
  (index, direction) = (Index(rng.below(3)), Direction.all[rng.below(2)])
  match rng.below(21) {
    0..=3 => :click(index, direction)
    4..=6 => :drag(index, direction)
    7 | 8 => :undo
    9 => :restart
    10 => :choose(index)
    11 => :grab(index)
    12 => :toggle_sound
    13 => :hint
    14 | 15 => :switch_tab
    16 | 17 => :peek(direction)
    else => :reload
  }
}

// A session in a real browser takes seconds, so there are a few long ones.
test "after a mix of steps, each of two tabs holds its level's start with its moves played" {
  set_time_limit(3m)
  var rng = random.new(each(0..4))
  _ = play_through(List.filled_by(30, _ => any_step(edit rng)))
}

test "wins, losses, Undo and changes of level each leave the right scores" {
  set_time_limit(2m)
  best = play_through([
    :click(0, :left), :drag(0, :left), :click(0, :left), :undo, :undo,
    :drag(0, :right), :drag(2, :right), :toggle_sound, :click(0, :left),
    :choose(2), :undo, :drag(0, :right), :grab(1), :click(2, :left), :undo, :restart,
    :choose(1), :click(1, :left), :click(1, :left), :click(1, :left), :click(1, :left),
    :choose(0), :drag(2, :right), :reload, :click(0, :right), :choose(1), :undo,
  ])

  expect best.size == 2 and best.get("First Drop") == 1 and best.get("Round the World") == 2
}

test "the game that's kept is the last one chosen or changed, and no other step takes its place" {
  set_time_limit(2m)
  _ = play_through([
    :choose(1), :click(0, :right), :switch_tab, :undo, :restart, :grab(0), :toggle_sound,
    :peek(:left), :peek(:left), :reload,
    :click(1, :left), :switch_tab, :choose(1), :switch_tab, :reload,
    :restart, :switch_tab, :reload,
    :choose(0), :click(2, :right), :switch_tab, :reload,
    :switch_tab, :undo, :switch_tab, :reload,
    :click(2, :right), :choose(0), :reload,
  ])
}

test "a game's first hint is a change that's kept, and it counts against no other tab's game" {
  set_time_limit(2m)
  _ = play_through([
    :choose(1), :click(0, :right), :switch_tab, :hint, :switch_tab, :reload,
    :restart, :switch_tab, :hint, :reload,
    :click(0, :left), :click(0, :left), :click(0, :left), :switch_tab, :choose(1),
    :switch_tab, :hint, :reload,
    :hint, :switch_tab, :hint, :reload,
  ])
}

test "of two tabs that win the same sky, only the one that had a hint pays for it" {
  set_time_limit(2m)
  best = play_through([
    :hint, :click(2, :right), :switch_tab, :click(2, :right), :switch_tab, :undo, :click(2, :right),
    :choose(2), :click(0, :right), :hint, :switch_tab, :reload, :click(2, :left),
  ])

  expect best.get("First Drop") == 1 and best.get("Round the World") == 3
}

test "made skies mix with the others in two tabs, and each keeps its own game and score" {
  set_time_limit(3m)
  var rng = random.new(each(0..2))
  steps = List.filled_by(30, _ => match rng.below(10) {
    0 | 1 => Step.follow_link(Index(rng.below(3)))
    2 => :choose_oldest_made
    3 => :remove_latest_made
    else => any_step(edit rng)
  })

  _ = play_through(steps)
}

test "a link goes by the kept game, and a choice from the list by the tab's own" {
  set_time_limit(2m)
  best = play_through([
    :follow_link(0), :click(1, :left), :switch_tab, :follow_link(1), :click(2, :right), :reload,
    :switch_tab, :choose_oldest_made, :undo, :click(2, :right), :follow_link(2), :click(0, :left),
    :remove_latest_made, :switch_tab, :reload, :choose(0), :switch_tab, :follow_link(2),
  ])

  expect best.values() == [1] and not best.has("First Drop")
}
