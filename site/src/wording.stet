// What the letters say. Nothing here knows who writes which line.
import random
import ./habit { Habit }

pub const postscript_count = 5

// Every note uses all of these characters, and a postscript uses no others. So whichever
// postscript is forged, there's a genuine match for each of its characters.
pub const shared_characters = "abcdefghiklmnoprstuvwyPS., "

// The body of a love letter.
pub type Note = Text where has_shared_characters(it)

fn has_shared_characters(text: Str) -> Bool {
  shared_characters.bytes.all(character => text.bytes.has(character))
}

// The words of a postscript. They show every habit, since any of them may be the one that's forged.
pub type Afterthought = Text where is_fit_to_forge(it)

fn is_fit_to_forge(text: Str) -> Bool {
  text.bytes.all(character => shared_characters.bytes.has(character))
    and Habit.all.all(habit => text.bytes.any(character => habit.shows_in(character)))
}

pub data Wording { note: Note, postscripts: List<Afterthought> }
  where postscripts.size == postscript_count

// A game deals its letters from the top of two shuffled decks, so that no line comes twice.
pub fn deal(seed: Int, round: Size) -> Wording {
  var rng = random.new(seed)
  note_order = shuffled(notes.size, edit rng)
  order = shuffled(afterthoughts.size, edit rng)
  Wording {
    note: notes[note_order[round % notes.size]],
    postscripts: run_of(afterthoughts, order, round * postscript_count),
  }
}

fn run_of(deck: [Afterthought], order: [Int], first: Int) -> List<Afterthought> {
  claim result.size == postscript_count

  List.filled_by(postscript_count, i => deck[order[(first + i) % order.size]])
}

fn shuffled(count: Size, edit rng: random.Rng) -> List<Int> {
  var positions = List.filled_by(count, i => i)
  rng.shuffle(edit positions)
  positions
}

const notes: List<Note> = [
  "Dearest Posy,\nI saw you watering the figs this morning, and I have kept buttering the same "
    + "piece of toast for half the day.\nYours, Silas",
  "My own Posy,\nThe courtyard is a bleak twelve steps wide. I have counted them every night, and "
    + "forgive not a single one of them.\nYours, Silas",
  "Darling Posy,\nYour lamp went out at eleven, and I bid it good night so fondly that the black cat "
    + "left the room in disgust.\nEver, Silas",
  "Dearest Posy,\nA blue stocking of yours has blown over my railing. I am keeping it hostage "
    + "until the day you come to tea.\nYours, Silas",
  "My dear Posy,\nI hear you practicing the cello before breakfast, and I love even the wrong "
    + "notes. I may love those best.\nEver, Silas",
  "Darling Posy,\nIt rained all night, and I was glad, because the very same cloud was tapping "
    + "at the skylight for both of us.\nYours, Silas",
  "Sweet Posy,\nI bought two peaches at the market out of habit, and have no way to finish them "
    + "both. Do take pity.\nEver, Silas",
  "My own Posy,\nYou waved at me with a floury hand, and I walked straight into the pump. The "
    + "bruise is coming along nicely.\nYours, Silas",
  "Dearest Posy,\nI have tried to put you in a poem, but nothing rhymes with the way you laugh "
    + "and shake your hair from the balcony.\nEver, Silas",
  "Sweet Posy,\nThe swifts are back above the chimneys, flying about in pairs. I call it "
    + "tactless of them, and I miss you.\nYours, Silas",
]

// Some are sweet and some are tactless, and Silas is as capable of either as any neighbor.
const afterthoughts: List<Afterthought> = [
  "P.S. bring the yellow kite tonight.",
  "P.S. your singing frightens the cat.",
  "P.S. meet me by the fig tree at eight.",
  "P.S. that hat is slightly too big.",
  "P.S. kindly bring my good kettle back.",
  "P.S. my mother is staying with the twins.",
  "P.S. your ivy is choking the gutter.",
  "P.S. the nightingale is only a gate.",
  "P.S. leave a light in your kitchen.",
  "P.S. the baker is getting too friendly.",
  "P.S. try whistling a little less.",
  "P.S. my heart is behaving terribly.",
  "P.S. forget everything in the last one.",
  "P.S. your pigeon bit the landlady twice.",
  "P.S. this ring is only for the curtain.",
  "P.S. the gravy stain is not symbolic.",
  "P.S. be kind to your neighbor tonight.",
  "P.S. nothing is lovely without you.",
  "P.S. my violin is going in the attic.",
  "P.S. the milkman sends mighty regrets.",
  "P.S. your plum tart is still fighting me.",
  "P.S. bring a lightly boiled egg to tea.",
  "P.S. the stars are trying to look like you.",
  "P.S. shut your blinds, it is getting late.",
  "P.S. my tailor thinks highly of you.",
  "P.S. the lilies are guilty of nothing.",
  "P.S. Sunday night is for polishing boots.",
  "P.S. thinking of you, and of the light bill.",
  "P.S. your aunt is hiding by the fountain.",
  "P.S. the goat in the hallway is a gift.",
  "P.S. my feelings might fit in a thimble.",
  "P.S. kiss this page gently at the fold.",
  "P.S. stay right there, the kettle is on.",
  "P.S. your laughing tilts my paintings.",
  "P.S. the wedding is slightly tentative.",
  "P.S. my goldfish thinks you are pretty.",
  "P.S. still waiting for my butter dish.",
  "P.S. fetch your washing, it is thundering.",
  "P.S. the moonlight is entirely my doing.",
  "P.S. burn this, or file it tidily, my angel.",
  "P.S. the thing about Paris was largely true.",
  "P.S. your knitting is holding me together.",
  "P.S. think of my knees, living this high.",
  "P.S. a thirty night trial might be wise.",
]
