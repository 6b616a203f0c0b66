// The lit glass on which matching letters are stacked: Silas's, the questioned ones, and both.
import ./curve { nib_transform }
import ./evidence { Clipping, Stack }
import ./habit { Habit }
import ./letter { Letter, Place }
import ./pile { Frame, Specimen }
import ./report

const width = 420.0
const piles_middle = 76.0
const pile_spacing = 138.0

pub view LightTable(source: Letter, place: Place, habit: Habit, stack: Stack) {
  live genuine = stack.genuine.map(clipping => Specimen(source, clipping, habit))
  live questioned = stack.questioned.map(clipping => Specimen(source, clipping, habit))
  live frame = Frame.around(@genuine + @questioned, 116, 120)

  <div class="glass" class.innocent={place != source.forged}>
    <svg
      id="piles"
      viewBox="0 0 {width} 170"
      role="img"
      aria-label="Each {Char(stack.letter)} of no. {place + 1}, stacked on Silas’s"
    >
      <line
        class="baseline"
        x1="10"
        x2={width - 10}
        y1={piles_middle + @frame.y}
        y2={piles_middle + @frame.y}
      />
      <g class="genuine">
        <Pile specimens={@genuine} frame={@frame} habit={habit} side={-1}/>
        <text x={width / 2 - pile_spacing} y="162">"Silas × {stack.genuine.size}"</text>
      </g>
      <g class="questioned">
        <Pile specimens={@questioned} frame={@frame} habit={habit} side={1}/>
        <text x={width / 2 + pile_spacing} y="162">
          "No. {place + 1} × {stack.questioned.size}"
        </text>
      </g>
      <text x={width / 2} y="162">"stacked"</text>
    </svg>
    <Gauge source={source} place={place} habit={habit} stack={stack}/>
  </div>
}

// A pile lies to one side, and a copy of it slides to the middle.
view Pile(specimens: [Specimen], frame: Frame, habit: Habit, side: F64) {
  // However many letters there are, together they come to about full ink.
  live opacity = (1.3 / F64(specimens.size).sqrt()).clamp(0.25, 0.85)

  <g
    transform="translate({width / 2 + frame.x} {piles_middle + frame.y})"
    style.--opacity={@opacity}
    style.--nib={3.0 / frame.zoom}
  >
    <g class="apart" transform="translate({side * pile_spacing})">
      for i, specimen in specimens key i {
        <Lifted specimen={specimen} zoom={frame.zoom} habit={habit}/>
      }
    </g>
    <g class="together" style.--from="{side * pile_spacing}px">
      for i, specimen in specimens key i {
        <Lifted specimen={specimen} zoom={frame.zoom} habit={habit}/>
      }
    </g>
  </g>
}

view Lifted(specimen: Specimen, zoom: F64, habit: Habit) {
  <g transform="scale({zoom}) translate({-specimen.anchor}) {nib_transform}">
    <path class="whole" d={specimen.glyph.path()}/>
    <path class="telling" d={specimen.glyph.path_of(habit)}/>
  </g>
}

// A ruler with a tick for each stacked letter, on which Silas's normal range is shaded.
view Gauge(source: Letter, place: Place, habit: Habit, stack: Stack) {
  live least = source.writer.least(habit)
  live most = source.writer.most(habit)
  live levels = stack.questioned.map(clipping => clipping.mark.form.level(habit)).sorted()

  <svg class="gauge" viewBox="-3 0 106 6" aria-hidden="true">
    <path class="ruler" d="M0 3H100"/>
    <rect class="genuine" x={F64(@least) - 0.5} width={@most - @least + 1} height="6" rx="1"/>
    <Ticks class="genuine" clippings={stack.genuine} habit={habit}/>
    <Ticks class="questioned" clippings={stack.questioned} habit={habit}/>
  </svg>
  <div class="figures">
    <span class="genuine">"Silas’s range: {report.range(habit, @least, @most)}"</span>
    <span class="questioned">
      "No. {place + 1}: {report.range(habit, @levels[0], @levels[@levels.size - 1])}"
    </span>
  </div>
}

view Ticks(clippings: [Clipping], habit: Habit, ...g) {
  <g ...>
    for i, clipping in clippings key i {
      level = clipping.mark.form.level(habit)
      <line x1={level} x2={level} y1="1" y2="5"/>
    }
  </g>
}
