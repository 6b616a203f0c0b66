import ./letter { Place }
import ./play
import ./score { Score }
import ./sheet { Sheet }
import ./verdict { Verdict }

view Page() {
  live accused: Place? = if play.current.stage is :accused(place) { place } else { none }

  <main class="dark">
    <header>
      <h1>"Who Added That " <em>"Postscript?"</em></h1>
      <Score game={play.current}/>
    </header>
    if play.letter is some(letter) {
      <div class="desk">
        <Sheet key={play.current.round()} letter={letter} accused={@accused}/>
      </div>
      if @accused is some(accused) {
        <Verdict game={play.current} letter={letter} accused={accused}/>
      }
    }
  </main>
}
