// The bar along the top, and the dialogs that it opens.
import icons { Icon }
import ./levels/campaign
import ./picker { Picker }
import ./play

pub type Sheet = skies

var sheet: Sheet? = none

pub fn show(chosen: Sheet) { @sheet = chosen }

pub view Menu() {
  <header>
    <h1>"Rain That Never Lands"</h1>
    <button id="skies" class="ghost" on.click={show(:skies)}>
      <Icon name={icons.layout_grid}/>
      if campaign.levels.find(play.level) is some(index) {
        "Sky {index + 1} of {campaign.levels.size}"
      }
    </button>
  </header>
  if @sheet == :skies { <Picker on.close={@sheet = none}/> }
}
