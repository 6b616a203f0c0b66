// Handwriting on the page. Each word is its own drawing, so that lines wrap as text does.
import page
import ./curve { nib_transform }
import ./habit { Habit }
import ./hand { Mark }
import ./script { Placed, Word }

// A word's box, in the alphabet's units, of which ten make an em.
const above_baseline = 27.0
const line_height = 46.0
const word_space = 9.0

// Picks out the part of certain characters that shows a habit, and fades the rest of the ink.
pub data Spotlight { habit: Habit, characters: List<u8> }

pub fn Spotlight.on(habit: Habit) -> Spotlight {
  Spotlight { habit, characters: habit.characters.bytes }
}

// One of the letter's passages is given its `number`, so that `locate` can find its words. No other
// handwriting has one.
pub view Passage(marks: [Mark], number: Int? = none, spotlight: Spotlight? = none) {
  live paragraphs = script.paragraphs(marks)

  <span
    class="passage"
    class.faded={spotlight is not none}
    role="img"
    aria-label={hand.transcript(marks).replace("\n", " ")}
  >
    for i, words in @paragraphs key i {
      <span class="paragraph">
        for word in words {
          <Written word={word} passage={number} spotlight={spotlight}/>
        }
      </span>
    }
  </span>
}

view Written(word: Word, passage: Int?, spotlight: Spotlight?) {
  live width = (word.width + word_space).round_to(1)

  // No writer keeps exactly to the line.
  live bounce = F64(word.characters[0].mark.swell) / 80.0

  <svg
    id={passage.map(number => word_id(number, word.start))}
    class.smudged={word.characters[0].mark.is_smudged}
    viewBox="0 {-above_baseline} {@width} {line_height}"
    style.width="{@width / 10.0}em"
    style.top="{@bounce}em"
  >
    for placed in word.characters {
      <path
        class="ink"
        d={placed.glyph.path()}
        transform={placement(placed)}
        pathLength="1"
        style.--turn={placed.index}
      />
    }
    if spotlight is some(light) {
      for placed in word.characters if light.characters.any(each => placed.mark.reads_as(each)) {
        <path class="lit" d={placed.glyph.path_of(light.habit)} transform={placement(placed)}/>
      }
    }
  </svg>
}

fn word_id(passage: Int, word_start: Int) -> HtmlName { "word-{passage}-{word_start}" }

fn placement(placed: Placed) -> Text { "translate({placed.x.round_to(2)}) {nib_transform}" }

// A spot in the window, and how many pixels one of the alphabet's units covers there.
pub data Spot { x: F64, y: F64, scale: F64 }

// Finds the spot that's this far along a word's baseline.
pub fn locate(passage: Int, word_start: Int, along: F64) -> Spot? {
  box = try page.rect("#{word_id(passage, word_start)}")
  scale = box.height / line_height
  Spot { x: box.x + along * scale, y: box.y + above_baseline * scale, scale }
}
