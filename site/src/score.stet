// How the game stands.
import icons { Icon }
import ./game { Game, heart_count }
import ./habit { Habit }
import ./new_game { NewGameButton }

pub view Score(game: Game) {
  <div class="score">
    <span class="exposed">"{game.learned.size} of {Habit.all.size} habits exposed"</span>
    <span class="hearts" role="img" aria-label="{game.hearts()} of {heart_count} hearts left">
      for heart in 0..heart_count {
        <span class.lost={heart >= game.hearts()}>
          <Icon name={if heart < game.hearts() { icons.heart } else { icons.heart_crack }}/>
        </span>
      }
    </span>
    <span
      class="sheets"
      class.lost={game.sheets_left() == 0}
      role="img"
      aria-label="{game.sheets_left().with_noun("sheet", "sheets")} of tracing paper left"
    >
      <Icon name={icons.sticky_note}/>
      {game.sheets_left()}
      <span class="noun">
        if game.sheets_left() == 1 { "sheet" } else { "sheets" }
      </span>
    </span>
    <NewGameButton/>
  </div>
}
