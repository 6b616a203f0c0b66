// The paper that the letter is written on, where the player marks a suspect and accuses it.
import ./accuse_bar { AccuseBar }
import ./double_click { try_move }
import ./hand { Hand, transcript }
import ./ink { Passage, Spotlight }
import ./letter { Letter, Place, note_passage }
import ./pen
import ./play
import ./suspect { Numeral, Suspect }
import ./wording { postscript_count }

pub view Paper(letter: Letter, accused: Place?) {
  <form class="desk" on.submit={try_move(:accuse)}>
    <article class="paper stationery" aria-label="The letter">
      <div class="writing" class.judged={accused is not none} style.--fit={fit(letter.writer)}>
        <div class="note">
          <Passage
            marks={letter.note}
            number={note_passage}
            spotlight={spotlight_for(note_passage)}
          />
        </div>
        <fieldset disabled={accused is not none} aria-label="Postscripts">
          for place in 0..postscript_count {
            <Postscript letter={letter} place={place} accused={accused}/>
          }
        </fieldset>
      </div>
    </article>
    if accused is none { <AccuseBar class="bar" class.ready={play.is_bar_up}/> }
  </form>
}

// Long joins spread a line out, so the page is written smaller to keep each of Silas's on one row.
fn fit(writer: Hand) -> F64 { 12.2 / (7.0 + pen.measure(:joins, writer.usual.joins)) }

// Until there's an accusation, nothing but the handwriting sets the forgery apart.
view Postscript(letter: Letter, place: Place, accused: Place?) {
  live is_forged = accused is not none and place == letter.forged
  live is_cleared = accused == place and place != letter.forged

  <Suspect
    class="postscript"
    class.forged={@is_forged}
    class.cleared={@is_cleared}
    place={place}
    group="suspect"
    spoken="No. {place + 1}: {transcript(letter.postscripts[place])}"
  >
    <Numeral place={place} aria-hidden="true"/>
    <span class="line">
      <Passage marks={letter.postscripts[place]} number={place} spotlight={spotlight_for(place)}/>
      if @is_forged {
        <strong class="stamp">"Forged"</strong>
      } else if @is_cleared {
        <strong class="stamp">"Genuine"</strong>
      }
    </span>
  </Suspect>
}

// Before an accusation the light falls on the habit being studied, and afterward on the
// characters that were lifted out of this passage.
fn spotlight_for(passage: Int) -> Spotlight? {
  stack = play.stack else return Spotlight.on(try play.studied)
  was_lifted = (stack.genuine + stack.questioned).any(clipping => clipping.passage == passage)
  Spotlight { habit: play.habit, characters: if was_lifted { [stack.character] } else { [] } }
}
