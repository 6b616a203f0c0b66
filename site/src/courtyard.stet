// The courtyard at dusk, with Silas on the left, Posy on the right and the neighbor in between.
import ./game { Game }
import ./rivals { Neighbor }

table Mood   | caption: Str {
  delivering | "A letter crosses on the washing line, and stops at the neighbor’s window."
  caught     | "The neighbor is caught at the window, pen in hand."
  fooled     | "The neighbor is laughing behind the shutters."
  practicing | "Every window is dark but the neighbor’s."
  won        | "Hearts hang all along the washing line."
  lost       | "Posy’s shutters are closed."
}

fn mood_of(game: Game) -> Mood {
  match game.stage {
    :reading => :delivering
    :accused(_) => if game.is_caught() { :caught } else { :fooled }
    :practicing(_) => :practicing
    :ended => if game.is_won() { :won } else { :lost }
  }
}

pub view Courtyard(game: Game) {
  live mood = mood_of(game)

  <svg
    class="courtyard mood-{@mood.name}"
    viewBox="0 0 420 180"
    role="img"
    aria-label={if game.is_raining() { "{@mood.caption} It’s raining." } else { @mood.caption }}
  >
    <Sky is_overcast={game.is_raining()}/>
    <FarHouse/>
    <Casement x={210} y={84} is_lit={true} is_shut={false}>
      <Meddler neighbor={game.neighbor}/>
    </Casement>
    <NearHouses/>
    <Casement x={44} y={84} is_lit={@mood != :practicing} is_shut={false}>
      <path
        class="figure"
        d="M-15 26q1-15 11-17v-4h8v4q10 2 11 17zM-8-9q-2-9 7-8q9-3 9 5l2 9l-2 1q0 8-8 8q-9-2-8-15z"
      />
    </Casement>
    <Casement x={376} y={84} is_lit={@mood != :practicing} is_shut={@mood == :lost}>
      <path
        class="figure"
        d="M-14 26q2-14 11-16v-5h6v5q9 2 11 16zM8-8q0-8-8-7q-8 0-7 8l-2 5l2 1q0 7 7 7q5 0 6-4q1 10 9 12q-4-9-3-16q0-5-4-6z"
      />
    </Casement>
    <text x="44" y="139">"Silas"</text>
    <text x="210" y="139">{game.neighbor.called}</text>
    <text x="376" y="139">"Posy"</text>
    <Garden/>
    <WashingLine key={(game.seed, game.round())} mood={@mood}/>
    if game.is_raining() { <Rain key={(game.seed, game.round())}/> }
    if @mood is :caught | :fooled {
      <g class="outburst">
        <path d="M236 28h40q6 0 6 6v12q0 6-6 6h-34l-12 10l4-11q-4-1-4-5v-12q0-6 6-6z"/>
        <text x="256" y="44">
          if @mood == :caught { "Drat!" } else { "Hee hee" }
        </text>
      </g>
    }
  </svg>
}

view Sky(is_overcast: Bool) {
  <linearGradient id="dusk" x2="0" y2="1">
    <stop offset="0" stop-color="#2b2c62"/>
    <stop offset="0.3" stop-color="#7d4f86"/>
    <stop offset="0.55" stop-color="#eb9a7c"/>
  </linearGradient>
  <rect width="420" height="180" fill="url(#dusk)"/>
  <rect class="nightfall" width="420" height="180"/>
  if is_overcast {
    <rect class="overcast" width="420" height="180"/>
    <path
      class="clouds"
      d="M60 0v20q16 18 36 6q16 14 34 0q20 8 30-8q50 10 100 0q12 16 30 8q18 14 34 0q20 10 36-6V0z"
    />
  } else {
    <path class="stars" d="M112 12h0M139 27h0M166 9h0M243 11h0M268 19h0M322 9h0M104 36h0"/>
    <path class="moon" d="M303 13a11 11 0 1 0 10 16a9.5 9.5 0 0 1-10-16z"/>
  }
}

// Each streak is a dashed line. They start at uneven heights, so the drops don't fall in rows.
view Rain() {
  <g class="rain">
    for i in 0..40 {
      <path d="M{12 * i} {-(i * i * 17 % 47)}l-58 232"/>
    }
  </g>
}

view FarHouse() {
  <path class="skyline" d="M80 180V72h14V60h7v12h9l16-14l22 16h124l20-12l18 12h8V58h8v16h14v106z"/>
  <path class="far-wall" d="M138 180V48h144v132z"/>
  <path class="roof" d="M131 50l22-21h12V16h11v13h91l22 21z"/>
  <path
    class="dark-panes"
    d="M146 68h14v24h-14zM260 68h14v24h-14zM100 100h11v17h-11zM310 104h11v17h-11z"
  />
}

view NearHouses() {
  <path class="left-wall" d="M0 0h62l28 26v154H0z"/>
  <path class="right-wall" d="M420 0h-58l-32 30v150h90z"/>
  <path class="roof" d="M0 0h66l32 30H0zM420 0h-62l-36 34h98z"/>
  <path
    class="bricks"
    d="M8 42h12m3 5h12M62 44h14M70 124h12M6 152h14m2 5h12M338 46h12M392 44h14m-6 5h12M338 126h10"
  />
}

// A tall window centered on (x, y), with someone in it.
view Casement(x: Int, y: Int, is_lit: Bool, is_shut: Bool, children: view()) {
  <g transform="translate({x} {y})" class.lit={is_lit and not is_shut}>
    <path class="pane" d="M-19 26v-42q0-12 19-12t19 12v42z"/>
    if is_shut {
      <path class="shutters" d="M-20-28h19.5v54H-20zM.5-28H20v54H.5z"/>
      <path class="slats" d="M-10-23v46M10-23v46"/>
    } else {
      if is_lit { children() }
      <path class="shutters" d="M-32-24h11v50h-11zM21-24h11v50H21z"/>
      <path class="slats narrow-slats" d="M-26.5-20v44M26.5-20v44"/>
    }
    <path class="blooms" d="M-18 25h0M-10 23h0M-2 25h0M7 24h0M16 24h0"/>
    <rect class="window-box" x="-24" y="26" width="48" height="9" rx="1.5"/>
  </g>
}

table hat(neighbor: Neighbor) -> Str {
  :pruitt => "M-5-13a5 5 0 1 1 10 0zM-11-4a4 4 0 1 1 5-5zM11-4a4 4 0 1 0-5-5z"
  :finch  => "M-13-8h26v2h-26zM-8-8q0-11 8-11t8 11z"
  :vesper => "M-17-6q17-12 34-4q-17 1-34 4zM2-10q0-14 13-14q-6 4-8 14z"
}

view Meddler(neighbor: Neighbor) {
  <g>
    <path class="figure" d="M-17 26q1-16 13-18v-3h8v3q12 2 13 18zM0-13a9 10 0 1 0 .1 0z"/>
    <path class="figure" d={hat(neighbor)}/>
    <path class="eyes" d="M-3.5-2h0M3.5-2h0"/>
    <path class="quill" d="M8 22q0-13 10-20q1 12-10 20z"/>
  </g>
}

view Garden() {
  <path class="ground" d="M0 170q210-9 420 0v10H0z"/>
  <path class="leaves" d="M84 170q-10-14 2-20q-2-14 12-13q8-10 17 0q14 0 11 13q10 8 0 20z"/>
  <path class="leaves" d="M300 170q-8-10 3-15q2-11 13-7q12-3 12 9q8 6 1 13z"/>
  <path class="door" d="M198 166v-10q0-9 12-9t12 9v10z"/>
  <path
    class="figure"
    d="M252 167q-3-10 3-14q-3-4-1-9l3 2h3l3-2q2 5-1 9q4 5 3 11q6 1 5-7h2q2 11-8 10z"
  />
}

view WashingLine(mood: Mood) {
  <path class="rope" d="M78 94Q210 118 342 94"/>
  if mood == :won {
    for i in 1..=9 {
      along = F64(i) / 10.0
      <g transform="translate({78.0 + 264.0 * along} {94.0 + 48.0 * along * (1.0 - along)})">
        <path class="heart" d="M0 3c-3-6-10-2-7 4l7 8l7-8c3-6-4-10-7-4z"/>
      </g>
    }
  } else if mood is :delivering | :caught | :fooled {
    <g class="envelope">
      <rect x="-12" y="2" width="24" height="16" rx="1"/>
      <path d="M-12 2l12 9l12-9M0-2v6"/>
      <circle cy="11" r="2.4"/>
    </g>
  }
}
