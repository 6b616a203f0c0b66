// One passage's uses of a character, as they look under the magnifying glass.
import ./habit { Habit }
import ./lens
import ./letter { Letter }
import ./light_table { Lifted }
import ./pile { Frame, Specimen }

const width = 180.0
const height = 120.0

// The room for each character. The margin that's left is for the nib.
const slot_width = 87.0
const slot_height = 108.0

// Every pane has this one frame, and neither writer has any say in it.
fn frame_for(character: u8, habit: Habit) -> Frame {
  Frame.for_any_hand(character, habit, slot_width, slot_height)
}

pub view Enlargement(source: Letter, passage: Int, habit: Habit, character: u8) {
  live frame = frame_for(character, habit)
  live uses = lens.pane(source, passage, character).map(each => Specimen(source, each, habit))

  <span class="enlargement">
    <svg
      viewBox="{-width / 2} {-height / 2} {width} {height}"
      role="img"
      aria-label={@uses.size.with_noun("{Char(character)}", "{Char(character)}’s")}
      aria-hidden={@uses.is_empty()}
      style.--nib={(3.2 / @frame.zoom).round_to(2)}
    >
      <line class="baseline" x1={-slot_width} x2={slot_width} y1={@frame.y} y2={@frame.y}/>
      for i, specimen in @uses key i {
        middle = (F64(i) - F64(@uses.size - 1) / 2) * slot_width
        <g class="use" transform="translate({middle + @frame.x} {@frame.y})">
          <Lifted specimen={specimen} zoom={@frame.zoom} habit={habit}/>
        </g>
      }
    </svg>
    if @uses.is_empty() { <span class="absent">"No {Char(character)} here"</span> }
  </span>
}
