// The letter itself, as it arrives at Posy's window.
import ./ink { Passage }
import ./letter { Letter }
import ./wording { postscript_count }

pub view Sheet(letter: Letter) {
  <article class="paper" aria-label="The letter">
    <div class="writing">
      <div class="note"><Passage marks={letter.note} name={postscript_count}/></div>
      for place, marks in letter.postscripts key place {
        <div class="postscript"><Passage marks={marks} name={place}/></div>
      }
    </div>
  </article>
}
