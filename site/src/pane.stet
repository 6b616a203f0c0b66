// One passage's uses of a character, as they look under the magnifying glass.
import ./habit { Habit }
import ./lens
import ./letter { Letter }
import ./lifted { Lifted }
import ./pile { Frame, Specimen }

const width = 180.0
const height = 120.0

// The room for each character. The margin that's left is for the nib.
const slot_width = 87.0
const slot_height = 108.0

// Every pane has this one frame, and neither writer has any say in it.
fn frame_for(character: u8, habit: Habit) -> Frame {
  Frame.for_any_hand(character, habit, slot_width, slot_height)
}

pub view Enlargement(
  letter: Letter,
  passage: Int,
  habit: Habit,
  character: u8,
  is_traced: Bool = false,
) {
  live frame = frame_for(character, habit)
  live uses = lens.pane(letter, passage, character).map(each => Specimen(letter, each, habit))
  live traced = if is_traced { lens.tracing(letter, character) } else { [] }
  live underlay = @traced.map(each => Specimen(letter, each, habit))

  // However many of Silas's there are, together they stay fainter than the ink.
  live faintness = (0.45 / F64(max(1, @underlay.size)).sqrt()).round_to(2)
  live count = @uses.size.with_noun("{Char(character)}", "{Char(character)}’s")

  <span class="enlargement" class.traced={is_traced}>
    <svg
      viewBox="{-width / 2} {-height / 2} {width} {height}"
      role="img"
      aria-label={if is_traced { "{@count}, over a tracing of Silas’s" } else { @count }}
      aria-hidden={@uses.is_empty()}
      style.--nib={(3.2 / @frame.zoom).round_to(2)}
    >
      <line class="baseline" x1={-slot_width} x2={slot_width} y1={@frame.y} y2={@frame.y}/>
      for i, specimen in @uses key i {
        middle = (F64(i) - F64(@uses.size - 1) / 2) * slot_width
        <g class="use" transform="translate({middle + @frame.x} {@frame.y})">
          if is_traced {
            <g class="tracing" style.--opacity={@faintness}>
              for j, model in @underlay key j {
                <Lifted specimen={model} zoom={@frame.zoom} habit={habit}/>
              }
            </g>
          }
          <Lifted specimen={specimen} zoom={@frame.zoom} habit={habit}/>
        </g>
      }
    </svg>
    if @uses.is_empty() { <span class="absent">"No {Char(character)} here"</span> }
  </span>
}
