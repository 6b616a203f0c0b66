// The forger's night of practice, which comes between one letter and the next.
import ./double_click { try_move }
import ./drill { Drill }
import ./game { Game }
import ./habit { Habit }
import ./ink { Passage }

const hours: List<Text> = ["Nine o’clock", "Midnight", "Three o’clock", "Dawn"]

pub view Practice(game: Game, habit: Habit) {
  live drill = Drill(game, habit)
  live left = game.unlearned().size

  <section class="panel" aria-label="Lesson">
    <h2 id="headline" tabindex="-1" autofocus>"{game.neighbor.called} overheard you."</h2>
    <p>
      "A lamp burns all night behind the middle shutters. By dawn, nobody could tell the forger’s "
      "{habit.name} from Silas’s."
    </p>
    <p class="left">
      if @left == 0 {
        "That was the last habit that could give the game away."
      } else {
        "That leaves {@left.with_noun("habit", "habits")} to watch: "
        "{game.unlearned().map(each => each.name).join(", ")}."
      }
    </p>
    <button class="primary" on.click={try_move(:move_on)}>
      if @left == 0 { "See how it ends" } else { "Next letter" }
    </button>
  </section>
  <article class="desk" aria-label="The practice sheet">
    <div class="paper stationery">
      <div class="writing">
        <figure class="model">
          <figcaption>"Silas’s {habit.name}, from a scrap in the gutter"</figcaption>
          <Passage marks={@drill.model}/>
        </figure>
        for i, marks in @drill.attempts key i {
          <figure class="attempt" style.--attempt={i}>
            <figcaption>{hours[i]}</figcaption>
            <Passage marks={marks}/>
          </figure>
        }
      </div>
    </div>
  </article>
}
