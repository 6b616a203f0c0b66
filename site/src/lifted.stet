// A character that's been lifted off the paper and magnified, for the light table or the glass.
import ./curve { nib_transform }
import ./habit { Habit }
import ./pile { Specimen }

// It takes its ink from the styles of what it's drawn in, so that an animation can ease them.
// lifted.css says what to set.
pub view Lifted(specimen: Specimen, zoom: F64, habit: Habit) {
  <g transform="scale({zoom}) translate({-specimen.anchor}) {nib_transform}">
    <path class="whole" d={specimen.glyph.path()}/>
    <path class="telling" d={specimen.glyph.path_of(habit)}/>
  </g>
}
