// Choosing a neighbor, which starts a game with new hands.
import widgets/dialog
import ./double_click { try_move }
import ./play
import ./rivals { Neighbor }

table description(neighbor: Neighbor) -> Str {
  :pruitt => "Easy. More enthusiasm than skill."
  :finch  => "Tricky. Forty years a copying clerk."
  :vesper => "Hard. Has two paintings in the Louvre, under other names."
}

pub view Neighbors() {
  <div class="neighbors">
    for neighbor in Neighbor.all {
      <button
        aria-label="Play against {neighbor.called}"
        aria-describedby="about-{neighbor.name}"
        on.click={try_move(:start(neighbor))}
      >
        <strong>{neighbor.called}</strong>
        <small id="about-{neighbor.name}">{description(neighbor)}</small>
      </button>
    }
  </div>
}

pub view NewGameButton() {
  <button class="link" on.click={play.open_new_game()}>"New game"</button>
  if play.is_choosing_neighbor {
    <dialog.Dialog aria-label="New game" on.close={play.close_new_game()}>
      <h2>"Who’s meddling this time?"</h2>
      <p>"Silas gets a new hand too, and the game that you’re in is put away for good."</p>
      <Neighbors/>
      <footer><button autofocus on.click={play.close_new_game()}>"Cancel"</button></footer>
    </dialog.Dialog>
  }
}
