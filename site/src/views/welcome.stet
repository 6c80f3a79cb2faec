// The panel as the page opens.
import ../game

pub view Welcome() {
  <section class="welcome">
    <p class="lead">
      "The citizens of this flat town have never seen a solid thing. When one falls through their square, they see only an outline that appears, changes and is gone."
    </p>
    <ol>
      <li>
        <strong>"Take a request. "</strong>"Someone needs a table, a pair of wheels or a sheep pen."
      </li>
      <li>
        <strong>"Watch the outline, "</strong>
        "and freeze it when it's right. Its pieces and holes must match exactly."
      </li>
      <li><strong>"Then step outside, "</strong>"and see what it really was."</li>
    </ol>
  </section>
  <div class="actions">
    <button class="primary" autofocus on.click={game.enter_town()}>"Enter the town"</button>
  </div>
}
