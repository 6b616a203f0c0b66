// The magnifying glass, which sets like beside like before an accusation.
import icons { Icon }
import widgets/dialog
import ./game { Game }
import ./habit { Habit }
import ./letter { Letter, Place, note_passage }
import ./pane { Enlargement }
import ./play
import ./wording { postscript_count }

pub view Magnifier(game: Game, letter: Letter) {
  <dialog.Dialog class="magnifier" aria-labelledby="glass-title" on.close={play.close_glass()}>
    <header>
      <h2 id="glass-title"><Icon name={icons.search}/>"Magnifying glass"</h2>
      <button class="link" on.click={play.close_glass()}>"Close"</button>
    </header>
    <div class="habits" role="group" aria-label="Habit">
      for habit in Habit.all {
        <HabitButton habit={habit} is_copied={game.learned.has(habit)}/>
      }
    </div>
    <Comparison letter={letter}/>
  </dialog.Dialog>
}

// These aren't tabs, since pressing the one that the glass opened on has to pick its card too.
view HabitButton(habit: Habit, is_copied: Bool) {
  <button
    class="plain"
    class.copied={is_copied}
    aria-label={if is_copied { "{habit.title}, copied" } else { habit.title }}
    aria-pressed={play.habit == habit}
    on.click={play.look_at(habit)}
  >
    <span class="title">{habit.title}</span>
    if is_copied { <span class="ribbon">"copied"</span> }
  </button>
}

view Comparison(letter: Letter) {
  character = play.character else return

  <div class="segmented characters" role="group" aria-label="Character">
    for other in play.characters {
      <button aria-pressed={other == character} on.click={play.magnify(other)}>
        <i>{Char(other)}</i>
      </button>
    }
  </div>
  <form on.submit={play.accuse()}>
    <fieldset aria-label="Panes">
      <div class="pane of-note">
        <span class="caption">"Silas’s note"</span>
        <Enlargement
          source={letter}
          passage={note_passage}
          habit={play.habit}
          character={character}
        />
      </div>
      for place in 0..postscript_count {
        <Postscript letter={letter} place={place} character={character}/>
      }
    </fieldset>
    <footer>
      if play.suspect is some(place) {
        <p class="wide-only">"Sure? A wrong accusation costs a heart."</p>
        <button class="primary accuse">"Accuse no. {place + 1}"</button>
      } else {
        <button class="accuse" disabled>"Accuse"</button>
      }
    </footer>
  </form>
}

view Postscript(letter: Letter, place: Place, character: u8) {
  <label class="pane">
    <input
      type="radio"
      name="pane"
      aria-label="Postscript {place + 1}"
      checked={play.suspect == place}
      on.change={play.mark_suspect(place)}
    />
    <span class="caption">"Postscript " <span class="numeral">{place + 1}</span></span>
    <Enlargement source={letter} passage={place} habit={play.habit} character={character}/>
  </label>
}
