import ./play
import ./sheet { Sheet }

view Page() {
  <main class="dark">
    <header>
      <h1>"Who Added That " <em>"Postscript?"</em></h1>
    </header>
    <div class="desk">
      if play.letter is some(letter) {
        <Sheet letter={letter}/>
      }
    </div>
  </main>
}
