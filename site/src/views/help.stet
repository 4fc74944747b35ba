import widgets/dialog

pub view Help(on.close) {
  <dialog.Dialog aria-label="How to play" class="help" on.close={on.close()}>
    <h2>"How to play"</h2>
    <dl>
      <dt>"Water, and wait"</dt>
      <dd>
        "Time passes only when you wait. Pour by hand, or have a dose repeated while you skip ahead."
      </dd>
      <dt>"Read the leaves"</dt>
      <dd>
        "They're your only clues. Roots go where there's both damp and air. They stall in dust, rot in mud, and circle when they meet the wall."
      </dd>
      <dt>"Pinch off spoiled leaves"</dt>
      <dd>
        "One press takes the worst of the yellow and brown, for good. A plant always keeps two leaves, and one that's still warning of rot."
      </dd>
      <dt>"Tip it out"</dt>
      <dd>
        "See what your watering has built. Tease the roots loose, trim them, and move them to a new pot. They'll keep the shape of the old one."
      </dd>
      <dt>"Divide it"</dt>
      <dd>
        "Tip a plant out, choose Divide, and turn the ball until you like the halves. Give each a pot, and you have two plants that share a past."
      </dd>
      <dt>"Things to try"</dt>
      <dd>
        "Give a cutting sips from above, and its twin the same from below. Water only at one rim. Leave a saucer full for a month. Grow a bowl inside an hourglass."
      </dd>
    </dl>
    <footer><button class="primary" on.click={on.close()}>"Back to the plants"</button></footer>
  </dialog.Dialog>
}
