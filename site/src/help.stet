// The dialog that gives the rules, with a picture of each thing in the game.
import browser
import widgets/shortcuts
import ./keys
import ./modal { Modal }
import ./paint/specimen { Specimen, paint_specimen, specimen_height, specimen_width }

pub view Help(on.close) {
  <Modal title="How to play" on.close={on.close()}>
    <p>
      "Water every garden in as few moves as you can, and keep the hay dry. "
      "A move slides one layer of the sky by one cell, and the sky wraps round. "
      "Drag a layer to see where the rain would fall, or use its arrows."
    </p>
    <ul>
      <Entry name="A cloud" specimen={:air(:cloud(3))}>
        "lets one drop fall after every move, until it has none left. Lower drops settle first."
      </Entry>
      <Entry name="Dry air" specimen={:air(:dry)}>"absorbs a drop, and turns damp."</Entry>
      <Entry name="Damp air" specimen={:air(:damp)}>
        "lets drops through, and so does a cloud."
      </Entry>
      <Entry name="Cold air" specimen={:air(:cold(1))}>
        "stays dry until it has gathered two drops. Then it's a new cloud, which rains from the next move on."
      </Entry>
      <Entry name="A garden" specimen={:ground(:garden(2))}>"needs a drop for each bud."</Entry>
      <Entry name="The hay" specimen={:ground(:hay)}>"is spoiled by a single drop."</Entry>
    </ul>
    <p>
      "Par is the fewest moves that can win. It earns three stars, and one move more earns two."
    </p>
    <div class="keys"><shortcuts.Sheet commands={keys.commands}/></div>
  </Modal>
}

view Entry(name: Str, specimen: Specimen, children: view()) {
  <li>
    <canvas
      width={specimen_width}
      height={specimen_height}
      aria-hidden="true"
      on.mount={if element.get_context("2d") is some(pen) { paint_specimen(pen, specimen) }}
    ></canvas>
    <span><b>"{name} "</b>children()</span>
  </li>
}
