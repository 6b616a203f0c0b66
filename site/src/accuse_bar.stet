// The Accuse button and its warning, at the foot of the paper's form or the glass's.
import ./play

// A brief bar leaves room for its children. It asks for no pick, and on a phone gives no warning.
pub view AccuseBar(is_brief: Bool = false, children: view(), ...footer) {
  <footer ...>
    children()
    if play.suspect is some(place) {
      <p class.wide-only={is_brief}>"Sure? A wrong accusation costs a heart."</p>
      <button class="primary accuse">"Accuse no. {place + 1}"</button>
    } else {
      if not is_brief { <p>"Pick the postscript that Silas didn’t write."</p> }
      <button class="accuse" disabled>"Accuse"</button>
    }
  </footer>
}
