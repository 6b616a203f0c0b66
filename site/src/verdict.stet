// What an accusation came to, and the way on from it.
import ./game { Game }
import ./letter { Letter, Place }
import ./play

pub view Verdict(game: Game, letter: Letter, accused: Place) {
  <section class="panel" aria-label="Verdict">
    <h2 id="headline" tabindex="-1" autofocus>
      if game.is_caught() {
        "Caught! No. {accused + 1} is {game.neighbor.called}’s."
      } else {
        "Oh dear. Silas wrote no. {accused + 1}."
      }
    </h2>
    if not game.is_caught() {
      <p>"{game.neighbor.called} got away with no. {letter.forged + 1}, and Posy loses heart."</p>
      <button class="primary" on.click={play.move_on()}>
        if game.hearts() == 0 { "See how it ends" } else { "Next letter" }
      </button>
    }
  </section>
}
