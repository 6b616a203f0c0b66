// The magnifying glass, which sets like beside like before an accusation.
import icons { Icon }
import widgets/dialog
import ./accuse_bar { AccuseBar }
import ./double_click { try_move }
import ./game { Game }
import ./habit { Habit }
import ./habit_button { HabitButton }
import ./letter { Letter, Place, note_passage }
import ./pane { Enlargement }
import ./play
import ./suspect { Numeral, Suspect }
import ./wording { postscript_count }

pub view Glass(game: Game, letter: Letter) {
  <dialog.Dialog class="glass" aria-labelledby="glass-title" on.close={play.close_glass()}>
    <header>
      <h2 id="glass-title"><Icon name={icons.search}/>"Magnifying glass"</h2>
      <button class="link" on.click={play.close_glass()}>"Close"</button>
    </header>
    // These aren't tabs, since pressing the one that the glass opened on has to pick its card too.
    <div class="habits" role="group" aria-label="Habit">
      for habit in Habit.all {
        <HabitButton
          class="habit"
          habit={habit}
          is_copied={game.learned.has(habit)}
          is_picked={play.habit == habit}
          on.click={play.look_at(habit)}
        />
      }
    </div>
    <Comparison game={game} letter={letter}/>
  </dialog.Dialog>
}

view Comparison(game: Game, letter: Letter) {
  character = play.magnified_character else return

  <div class="segmented characters" role="group" aria-label="Character">
    for other in play.offered_characters {
      <button aria-pressed={other == character} on.click={play.magnify(other)}>
        <i>{Char(other)}</i>
      </button>
    }
  </div>
  <form on.submit={try_move(:accuse)}>
    <fieldset aria-label="Panes">
      <div class="pane stationery of-note">
        <span class="caption">"Silas’s note"</span>
        <Enlargement
          letter={letter}
          passage={note_passage}
          habit={play.habit}
          character={character}
        />
      </div>
      for place in 0..postscript_count {
        <PostscriptPane
          letter={letter}
          place={place}
          character={character}
          is_traced={game.traced.has(play.habit)}
        />
      }
    </fieldset>
    <AccuseBar class="bar" is_brief={true}><TracingPaper game={game}/></AccuseBar>
  </form>
}

view TracingPaper(game: Game) {
  live hindrance = game.hindrance(play.habit)

  // The button is disabled once it's been pressed, so the focus moves on to the count.
  <button
    type="button"
    class="trace"
    class.stationery={@hindrance is none}
    disabled={@hindrance is not none}
    on.click={
      try_move(:trace)
      if play.is_glass_open { Window.focus("sheets-left") }
    }
  >
    {@hindrance?.reason else "Trace"}
  </button>
  <span id="sheets-left" tabindex="-1" role="status">
    "{game.sheets_left().with_noun("sheet", "sheets")} left"
  </span>
}

view PostscriptPane(letter: Letter, place: Place, character: u8, is_traced: Bool) {
  <Suspect class="pane stationery" place={place} group="pane" spoken="Postscript {place + 1}">
    <span class="caption">"Postscript " <Numeral place={place}/></span>
    <Enlargement
      letter={letter}
      passage={place}
      habit={play.habit}
      character={character}
      is_traced={is_traced}
    />
  </Suspect>
}
