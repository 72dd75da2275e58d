// The bar along the top, and the dialogs that it opens.
import icons { Icon }
import widgets/tooltips
import ./help { Help }
import ./levels/campaign
import ./maker { Maker }
import ./picker { Picker }
import ./play
import ./sound

pub type Sheet = skies | help | maker

var sheet: Sheet? = none

pub fn show(chosen: Sheet) { @sheet = chosen }

pub fn close() { @sheet = none }

pub view Menu() {
  live sound_label = if sound.is_muted { "Turn sound on" } else { "Turn sound off" }

  <header>
    <h1>"Rain That Never Lands"</h1>
    <button id="skies" class="ghost" on.click={show(:skies)}>
      <Icon name={icons.layout_grid}/>
      if campaign.levels.find(play.level) is some(index) {
        "Sky {index + 1} of {campaign.levels.size}"
      } else if play.level.is_made {
        "Made sky"
      } else {
        "Daily sky"
      }
    </button>
    <button
      class="ghost icon"
      aria-label={@sound_label}
      data-tip={@sound_label}
      on.click={sound.toggle()}
    >
      <Icon name={if sound.is_muted { icons.volume_x } else { icons.volume_2 }}/>
    </button>
    <button
      class="ghost icon"
      aria-label="How to play"
      data-tip="How to play"
      on.click={show(:help)}
    >
      <Icon name={icons.circle_question_mark}/>
    </button>
  </header>
  <tooltips.Tooltips/>
  if @sheet == :help { <Help on.close={close()}/> }
  if @sheet == :skies {
    <Picker on.close={close()} on.make={show(:maker)}/>
  }
  if @sheet == :maker { <Maker on.close={close()}/> }
}
