import ./courtyard { Courtyard }
import ./double_click
import ./ending { Ending }
import ./glass { Glass }
import ./notebook { Notebook }
import ./paper { Paper }
import ./play
import ./practice { Practice }
import ./score { Score }
import ./verdict { Verdict }

// No move is begun or saved without asking whether it's the second half of a double click.
claim before play.make_move(_) { double_click.is_stray returned false }
claim before play.save_move(_) { double_click.is_stray returned false }

view Page() {
  <main
    class="dark"
    class.judged={play.accused is not none}
    on.mount={double_click.listen_for_keys()}
    on.pointerup={double_click.note_release(event)}
  >
    <header>
      <h1>"Who Added That " <em>"Postscript?"</em></h1>
      <Score game={play.current}/>
      <Courtyard game={play.current}/>
    </header>
    if play.letter is some(letter) {
      if play.accused is none { <Notebook game={play.current} writer={letter.writer}/> }
      <Paper
        key={(play.current.seed, play.current.round())}
        letter={letter}
        accused={play.accused}
      />
      if play.accused is some(accused) {
        <Verdict game={play.current} letter={letter} accused={accused}/>
      } else if play.is_glass_open {
        <Glass game={play.current} letter={letter}/>
      }
    } else if play.current.stage is :practicing(habit) {
      <Practice game={play.current} habit={habit}/>
    } else {
      <Ending game={play.current}/>
    }
  </main>
}
