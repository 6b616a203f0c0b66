// A ruler with a tick for each stacked character, on which Silas's normal range is shaded.
import ./evidence { Clipping, Stack }
import ./habit { Habit }
import ./letter { Letter, Place }
import ./report

pub view Gauge(letter: Letter, place: Place, habit: Habit, stack: Stack) {
  live least = letter.writer.least(habit)
  live most = letter.writer.most(habit)
  live levels = stack.questioned.map(clipping => clipping.mark.form.level(habit)).sorted()

  <svg class="gauge" viewBox="-3 0 106 6" aria-hidden="true">
    <path class="ruler" d="M0 3H100"/>
    <rect class="genuine" x={F64(@least) - 0.5} width={@most - @least + 1} height="6" rx="1"/>
    <Ticks class="genuine" clippings={stack.genuine} habit={habit}/>
    <Ticks class="questioned" clippings={stack.questioned} habit={habit}/>
  </svg>
  <div class="figures">
    <span class="genuine">"Silas’s range: {report.range(habit, @least, @most)}"</span>
    <span class="questioned">
      "No. {place + 1}: {report.range(habit, @levels[0], @levels[@levels.size - 1])}"
    </span>
  </div>
}

view Ticks(clippings: [Clipping], habit: Habit, ...g) {
  <g ...>
    for i, clipping in clippings key i {
      level = clipping.mark.form.level(habit)
      <line x1={level} x2={level} y1="1" y2="5"/>
    }
  </g>
}
