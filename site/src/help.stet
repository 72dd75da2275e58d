// The dialog that gives the rules, with a picture of each thing in the game.
import widgets/shortcuts
import ./keys
import ./made/grid { Piece }
import ./modal { Modal }
import ./specimen { Specimen }

pub view Help(on.close) {
  <Modal title="How to play" on.close={on.close()}>
    <p>
      "Water every garden in as few moves as you can, and keep the hay dry. "
      "A move slides one layer of the sky by one cell, and the sky wraps round. "
      "Drag a layer to see where the rain would fall, or use its arrows."
    </p>
    <ul>
      <Entry name="A cloud" piece={:air(:cloud(3))}>
        "lets one drop fall after every move, until it has none left. Lower drops settle first."
      </Entry>
      <Entry name="Dry air" piece={:air(:dry)}>"absorbs a drop, and turns damp."</Entry>
      <Entry name="Damp air" piece={:air(:damp)}>"lets drops through, and so does a cloud."</Entry>
      <Entry name="Cold air" piece={:air(:cold(1))}>
        "stays dry until it has gathered two drops. Then it's a new cloud, which rains from the next move on."
      </Entry>
      <Entry name="A garden" piece={:ground(:garden(2))}>"needs a drop for each bud."</Entry>
      <Entry name="The hay" piece={:ground(:hay)}>"is spoiled by a single drop."</Entry>
    </ul>
    <p>
      "Par is the fewest moves that can win. It earns three stars, and one move more earns two. "
      "Hints are unlimited, but a win that used one earns two stars at most. "
      "Undo doesn't take a hint back, but Restart begins a new game without it."
    </p>
    <div class="keys"><shortcuts.Sheet commands={keys.commands}/></div>
  </Modal>
}

view Entry(name: Str, piece: Piece, children: view()) {
  <li>
    <Specimen piece={piece}/>
    <span><b>"{name} "</b>children()</span>
  </li>
}
