// How a game turned out, and the way into another.
import ./farewell { Farewell }
import ./game { Game, heart_count }
import ./habit { Habit }
import ./ink { Passage }
import ./new_game { Neighbors }

pub view Ending(game: Game) {
  live farewell = Farewell(game)
  live mistakes = heart_count - game.hearts()

  <section class="panel" aria-label="The end">
    <h2 id="headline" tabindex="-1" autofocus>
      if game.is_won() {
        "{game.neighbor.called} confesses."
      } else {
        "Posy has closed her shutters."
      }
    </h2>
    <p class="summary">
      if not game.is_won() {
        "{game.neighbor.called} wins, with {game.learned.size} of {Habit.all.size} habits exposed."
      } else if @mistakes == 0 {
        "You exposed every habit, and never once doubted Silas. The wedding is in June."
      } else {
        "You exposed every habit, with {@mistakes.with_noun("wrong accusation", "wrong accusations")}. "
        "Silas forgives you."
      }
    </p>
    <p class="sheets-used">
      if game.sheets_used == 0 {
        "You used no tracing paper."
      } else {
        "You used {game.sheets_used.with_noun("sheet", "sheets")} of tracing paper."
      }
    </p>
    <p>"There’s always another neighbor. Who’s next?"</p>
    <Neighbors/>
  </section>
  <article class="desk" aria-label="The last letter">
    <div class="paper stationery">
      <div class="writing">
        <div class="note" class.confession={game.is_won()}>
          <Passage marks={@farewell.note}/>
        </div>
        <div class="last-word"><Passage marks={@farewell.postscript}/></div>
      </div>
    </div>
  </article>
}
