// The light table, on which matching characters are stacked: Silas's, the questioned ones, and
// both.
import page
import ./curve { Point }
import ./evidence { Stack }
import ./gauge { Gauge }
import ./habit { Habit }
import ./ink
import ./letter { Letter, Place }
import ./lifted { Lifted }
import ./pile { Frame, Specimen }

const width = 420.0
const piles_middle = 76.0
const pile_spacing = 138.0

pub view LightTable(letter: Letter, place: Place, habit: Habit, stack: Stack) {
  live genuine = stack.genuine.map(clipping => Specimen(letter, clipping, habit))
  live questioned = stack.questioned.map(clipping => Specimen(letter, clipping, habit))
  live frame = Frame.around(@genuine + @questioned, 116, 120)

  <div class="light-table stationery" class.innocent={place != letter.forged}>
    <svg
      id="piles"
      viewBox="0 0 {width} 170"
      role="img"
      aria-label="Each {Char(stack.character)} of no. {place + 1}, stacked on Silas’s"
    >
      <line
        class="baseline"
        x1="10"
        x2={width - 10}
        y1={piles_middle + @frame.y}
        y2={piles_middle + @frame.y}
      />
      <g class="genuine">
        <Pile specimens={@genuine} frame={@frame} habit={habit} side={-1}/>
        <text x={width / 2 - pile_spacing} y="162">"Silas × {stack.genuine.size}"</text>
      </g>
      <g class="questioned">
        <Pile specimens={@questioned} frame={@frame} habit={habit} side={1}/>
        <text x={width / 2 + pile_spacing} y="162">
          "No. {place + 1} × {stack.questioned.size}"
        </text>
      </g>
      <text x={width / 2} y="162">"stacked"</text>
    </svg>
    <Gauge letter={letter} place={place} habit={habit} stack={stack}/>
  </div>
}

// The characters fly from the page to a pile at one side, and a copy of that slides to the middle.
view Pile(specimens: [Specimen], frame: Frame, habit: Habit, side: F64) {
  var takeoffs: List<Takeoff> = []

  task lift {
    await next_draw()
    landing = Point { x: width / 2 + side * pile_spacing + frame.x, y: piles_middle + frame.y }
    @takeoffs = specimens.filter_map(specimen => find_takeoff(specimen, landing, frame.zoom))
  }

  // However many characters there are, together they come to about full ink.
  live opacity = (1.3 / F64(specimens.size).sqrt()).clamp(0.25, 0.85)

  <g
    transform="translate({width / 2 + frame.x} {piles_middle + frame.y})"
    style.--opacity={@opacity}
    style.--nib={3.0 / frame.zoom}
  >
    <g class="apart" transform="translate({side * pile_spacing})">
      for i, specimen in specimens key i {
        takeoff = @takeoffs.get(i) else Takeoff {}
        <g
          class.flying={i < @takeoffs.size}
          style.--x="{takeoff.x}px"
          style.--y="{takeoff.y}px"
          style.--size={takeoff.size}
          style.--delay="{250 * i / specimens.size}ms"
        >
          <Lifted specimen={specimen} zoom={frame.zoom} habit={habit}/>
        </g>
      }
    </g>
    <g class="together" style.--from="{side * pile_spacing}px">
      for i, specimen in specimens key i {
        <Lifted specimen={specimen} zoom={frame.zoom} habit={habit}/>
      }
    </g>
  </g>
}

// Where a character is on the page and how large it is there, compared with where it lands.
data Takeoff { x: F64 = 0.0, y: F64 = 0.0, size: F64 = 1.0 }

fn find_takeoff(specimen: Specimen, landing: Point, zoom: F64) -> Takeoff? {
  spot = try ink.locate(specimen.clipping.passage, specimen.word_start, specimen.along)
  piles = try page.rect("#piles")
  scale = piles.width / width
  Takeoff {
    x: (spot.x - piles.x) / scale - landing.x,
    y: (spot.y - piles.y) / scale - landing.y,
    size: spot.scale / scale / zoom,
  }
}
