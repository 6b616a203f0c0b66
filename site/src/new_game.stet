// Choosing a neighbor, which starts a game with new hands.
import widgets/dialog
import ./double_click
import ./play
import ./rivals { Neighbor }

table description(neighbor: Neighbor) -> Str {
  :pruitt => "Easy. More enthusiasm than skill."
  :finch  => "Tricky. Forty years a copying clerk."
  :vesper => "Hard. Has two paintings in the Louvre, under other names."
}

pub view Neighbors(on.start) {
  <div class="neighbors">
    for neighbor in Neighbor.all {
      <button
        aria-label="Play against {neighbor.called}"
        aria-describedby="about-{neighbor.name}"
        on.click={if play.start(neighbor) { on.start() }}
      >
        <strong>{neighbor.called}</strong>
        <small id="about-{neighbor.name}">{description(neighbor)}</small>
      </button>
    }
  </div>
}

pub view NewGameButton() {
  var is_choosing = false

  task note_each_opening {
    restart on @is_choosing

    double_click.note_opening()
  }

  <button class="link" on.click={@is_choosing = true}>"New game"</button>
  if @is_choosing {
    <dialog.Dialog aria-label="New game" on.close={@is_choosing = false}>
      <h2>"Who’s meddling this time?"</h2>
      <p>"Silas gets a new hand too, and the game that you’re in is put away for good."</p>
      <Neighbors on.start={@is_choosing = false}/>
      <footer><button autofocus on.click={@is_choosing = false}>"Cancel"</button></footer>
    </dialog.Dialog>
  }
}
