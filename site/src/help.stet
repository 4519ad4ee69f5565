import ./circle { full_circle }
import ./die { pip_total }
import ./modal { Modal }

pub view Help(on.close) {
  <Modal label="How to play" close_label="Got it" is_close_primary={true} on.close={on.close()}>
    <h2>"Rock, paper, scissors, with dice"</h2>
    <p>
      "Three dice can be made so that each usually beats the next, and the last beats the first. "
      "So can {full_circle}. You’re going to pour them."
    </p>
    <p>
      <b>"Pour. "</b>
      "Every die gets exactly {pip_total} pips. Each tap, or press of Space, turns up a new face, "
      "and the sixth gets whatever remains. Escape stops a pour."
    </p>
    <p>
      <b>"Count. "</b>
      "A grid shows all 36 ways that two dice can land, and who rolls higher in each. "
      "The die with more of them wins. Ties favor neither."
    </p>
    <p>
      <b>"Close the circle. "</b>
      "Your die has to beat one rival, lose to the other, and be new to the circle. "
      "There’s always a die that can."
    </p>
    <p>
      <b>"Spend wisely. "</b>
      "A roll wins just as well by one pip as by ten. So win narrowly, and lose by a mile."
    </p>
    <p>
      <b>"Pour again. "</b>
      "A link that’s won 20–12 has a margin of 8, and a circle’s strength is the sum of its margins. "
      "Once you have all {full_circle}, choose a marked die to pour it again. The new one has to keep "
      "both links, be new to the circle, and make it stronger. Until one does, the old die stays."
    </p>
  </Modal>
}
