// What an accusation came to, the evidence for it, and the way on from it.
import widgets/tabs
import ./double_click { try_move }
import ./game { Game }
import ./habit { Habit }
import ./letter { Letter, Place }
import ./light_table { LightTable }
import ./play
import ./report

pub view Verdict(game: Game, letter: Letter, accused: Place) {
  task come_into_view { Window.scroll_into_view("verdict") }

  <section id="verdict" class="panel" aria-label="Verdict">
    <h2 id="headline" tabindex="-1" autofocus>
      if game.is_caught() {
        "Caught! No. {accused + 1} is {game.neighbor.called}’s."
      } else {
        "Oh dear. Silas wrote no. {accused + 1}."
      }
    </h2>
    if game.is_caught() {
      <p>
        "What gave it away? Whichever habit you name, {game.neighbor.called} will learn to copy."
      </p>
    } else {
      <p>"{game.neighbor.called} got away with no. {letter.forged + 1}, and Posy loses heart."</p>
    }
    <tabs.Tabs
      id="habits"
      aria-label="Habit"
      items={Habit.all}
      selected={play.habit}
      on.select={play.look_at(value)}
    >
      view label(habit) {
        <span class.copied={game.learned.has(habit)}>{habit.title}</span>
      }
    </tabs.Tabs>
    <tabs.Panel id="habits"><Evidence letter={letter} accused={accused}/></tabs.Panel>
    if game.can_teach(play.habit) {
      <button class="primary" on.click={try_move(:teach(play.habit))}>
        "“It was the {play.habit.name}!”"
      </button>
    } else if game.is_caught() {
      <button disabled>"Already copied. Name another habit."</button>
    } else {
      <button class="primary" on.click={try_move(:move_on)}>
        if game.hearts() == 0 { "See how it ends" } else { "Next letter" }
      </button>
    }
  </section>
}

view Evidence(letter: Letter, accused: Place) {
  place = play.examined else return
  stack = play.stack else return

  <div class="evidence">
    <LightTable
      key={(place, play.habit, stack.character)}
      letter={letter}
      place={place}
      habit={play.habit}
      stack={stack}
    />
    <p class="remark" role="status">
      "No. {place + 1} {report.remark(play.habit, stack.finding(play.habit, letter.writer))}"
    </p>
    <div class="choices">
      <div class="segmented" role="group" aria-label="Letter to stack">
        for other in play.stacks {
          <button
            aria-label="Stack each {Char(other.character)}"
            aria-pressed={other.character == stack.character}
            on.click={play.stack_character(other.character)}
          >
            <i>{Char(other.character)}</i>
          </button>
        }
      </div>
      if accused != letter.forged {
        <div class="segmented" role="group" aria-label="Line to examine">
          <button aria-pressed={place != accused} on.click={play.examine(letter.forged)}>
            "Forgery"
          </button>
          <button aria-pressed={place == accused} on.click={play.examine(accused)}>
            "Your pick"
          </button>
        </div>
      }
    </div>
  </div>
}
