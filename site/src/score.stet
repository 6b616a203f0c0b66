// How the game stands.
import icons { Icon }
import ./game { Game, heart_count }
import ./habit { Habit }
import ./new_game { NewGameButton }

pub view Score(game: Game) {
  <div class="score">
    <span class="exposed">"{game.learned.size} of {Habit.all.size} habits exposed"</span>
    <span class="hearts" role="img" aria-label="{game.hearts()} of {heart_count} hearts left">
      for heart in 0..heart_count {
        <span class.lost={heart >= game.hearts()}>
          <Icon name={if heart < game.hearts() { icons.heart } else { icons.heart_crack }}/>
        </span>
      }
    </span>
    <NewGameButton/>
  </div>
}
