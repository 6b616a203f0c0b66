// What the player has to go on before an accusation: the story so far, and Silas's six habits.
import icons { Icon }
import ./game { Game }
import ./habit { Habit }
import ./habit_button { HabitButton }
import ./hand { Hand, Mark }
import ./ink { Passage, Spotlight }
import ./play

table sample_word(habit: Habit) -> Str {
  :slant     => "tilt"
  :loops     => "bell"
  :joins     => "men"
  :tails     => "joy"
  :crossbars => "tot"
  :dots      => "iris"
}

table hint(habit: Habit) -> Str {
  :slant     => "How far do the tall stems lean?"
  :loops     => "How fat are the loops of b, f, h, k and l?"
  :joins     => "How long is the stroke from one letter to the next?"
  :tails     => "How far below the line do g and y hang?"
  :crossbars => "How long is the bar across each t?"
  :dots      => "How high does the dot float above each i?"
}

pub view Notebook(game: Game, writer: Hand) {
  live called = game.neighbor.called
  live weather = if game.is_raining() { " in the rain" } else { "" }

  <section class="panel" aria-label="Notebook">
    // A first visit leaves the focus alone, and a later letter takes it from the button that's
    // gone.
    <h2 id="headline" tabindex="-1" autofocus={game.round() > 0}>
      "Letter {game.round() + 1} has crossed the courtyard{@weather}."
    </h2>
    <p class="story">
      if game.learned.is_empty() {
        "Silas wrote the note and four postscripts. {@called} slipped in the other. The words "
        "won’t tell you which, but the handwriting will."
      } else {
        "{@called} has slipped in another postscript, and now copies {game.learned.size} of "
        "Silas’s {Habit.all.size} habits. Look at what’s left."
      }
    </p>
    <div class="cards" role="group" aria-label="Silas’s habits">
      for habit in Habit.all {
        <Card habit={habit} writer={writer} is_copied={game.learned.has(habit)}/>
      }
    </div>
    <p class="hint" role="status">
      match play.studied {
        none => "These are Silas’s habits. Pick one to light it up in the letter."
        some(habit)
          if game.learned.has(habit) => "No use looking. {@called} has mastered the {habit.name}."
        some(habit) => "{hint(habit)}"
      }
    </p>
    <button class="open-glass" aria-haspopup="dialog" on.click={play.open_glass()}>
      <Icon name={icons.search}/>
      "Magnifying glass"
    </button>
  </section>
}

view Card(habit: Habit, writer: Hand, is_copied: Bool) {
  live sample = sample_word(habit).bytes.map(character => Mark { character, form: writer.usual })

  <HabitButton
    class="habit"
    habit={habit}
    is_copied={is_copied}
    is_picked={play.studied == habit}
    on.click={play.look_at(if play.studied == habit { none } else { habit })}
  >
    <Passage marks={@sample} spotlight={Spotlight.on(habit)}/>
  </HabitButton>
}
