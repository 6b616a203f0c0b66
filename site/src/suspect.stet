// A postscript as something to mark, whether it's a line on the paper or a pane of the glass.
import ./letter { Place }
import ./play

// The paper and the glass each have their own `group` of radio buttons, which show the same mark.
pub view Suspect(place: Place, group: HtmlName, spoken: Str, children: view(), ...label) {
  <label ...>
    <input
      type="radio"
      name={group}
      aria-label={spoken}
      checked={(play.accused else play.suspect) == place}
      on.change={play.mark_suspect(place)}
    />
    children()
  </label>
}

// This goes inside a Suspect, and is filled in when that's marked.
pub view Numeral(place: Place, ...span) {<span class="numeral" ...>{place + 1}</span>}
