// A love letter with five postscripts, of which one is forged. The brief's rules are claimed here.
import random { Rng }
import ./habit { Habit }
import ./hand { Hand, Mark, is_dry, spells }
import ./rain { Shower, Splash }
import ./rivals { Rivals }
import ./wording { Wording, postscript_count, shared_characters }

// A postscript's place on the page, from the top.
pub type Place = Int where 0 <= it < postscript_count

// The passages are numbered as the postscripts are, and the note comes after them.
pub const note_passage = postscript_count

pub type Letter {
  pub readonly writer: Hand,
  pub readonly note: List<Mark>,
  pub readonly postscripts: List<List<Mark>>,
  pub readonly forged: Place,
}
  claim @postscripts.size == 5
  // The true writer could have written everything but exactly one postscript.
  claim @writer.could_write(@note)
  claim every place in 0..postscript_count {
    @writer.could_write(@postscripts[place]) == (place != @forged)
  }
  // The forgery has characters that show a habit outside the true writer's normal range.
  claim any habit: Habit { betrays(@postscripts[@forged], habit, @writer) }
  // No habit of the forgery is only a little off, or off in only some of its characters.
  claim every habit: Habit {
    betrays(@postscripts[@forged], habit, @writer)
      or imitates(@postscripts[@forged], habit, @writer)
  }
  // Every character in the forgery also appears in the genuine note, and it has characters that
  // show each habit. The same goes for the other postscripts, or the words would give it away. A
  // smudged character counts for neither.
  claim every marks in @postscripts {
    every mark in marks {
      any genuine in @note { genuine.reads_as(mark.character) }
    }
  }
  claim every marks in @postscripts {
    every habit: Habit {
      any mark in marks { mark.shows(habit) }
    }
  }

// Some of the marks show this habit, and all are eight levels or more to one side of the writer's
// normal range.
pub spec fn betrays(marks: [Mark], habit: Habit, writer: Hand) -> Bool {
  is_under = every mark in marks { mark.form.level(habit) <= writer.least(habit) - 8 }
  is_over = every mark in marks { mark.form.level(habit) >= writer.most(habit) + 8 }
  (any mark in marks { mark.shows(habit) }) and (is_under or is_over)
}

pub spec fn imitates(marks: [Mark], habit: Habit, writer: Hand) -> Bool {
  every mark in marks { writer.is_normal(habit, mark) }
}

pub spec fn Letter.says(self, wording: Wording) -> Bool {
  spells(@note, wording.note.bytes) and every place in 0..postscript_count {
    spells(@postscripts[place], wording.postscripts[place].bytes)
  }
}

pub spec fn Letter.is_dry(self) -> Bool {
  is_dry(@note) and every marks in @postscripts { is_dry(marks) }
}

pub fn Letter.new(
  wording: Wording,
  rivals: Rivals,
  learned: [Habit],
  forged: Place,
  edit rng: Rng,
) -> Letter {
  proved require any habit: Habit { not learned.has(habit) }
  claim never panics
  claim result.writer == rivals.writer and result.forged == forged

  // The words are the ones that were dealt, whichever postscript is forged.
  claim result.says(wording) and result.is_dry()
  claim every habit: Habit {
    if learned.has(habit) {
      imitates(result.postscripts[forged], habit, rivals.writer)
    } else {
      betrays(result.postscripts[forged], habit, rivals.writer)
    }
  }

  // What hasn't been learned is written as the neighbor writes it, and not just unlike Silas.
  claim every habit: Habit {
    learned.has(habit) or imitates(result.postscripts[forged], habit, rivals.neighbor)
  }

  forger = rivals.forging_hand(learned)
  note = rivals.writer.write(wording.note, edit rng)
  var postscripts = List<List<Mark>>()
  for place, words in wording.postscripts {
    hand = if place == forged { forger } else { rivals.writer }
    postscripts.push(hand.write(words, edit rng))
  }

  Letter { writer: rivals.writer, note, postscripts, forged }
}

pub fn Letter.passage(self, number: Int) -> [Mark] {
  claim if 0 <= number < 5 { result == @postscripts[number] } else { result == @note }

  if number == note_passage { @note } else { @postscripts[number] }
}

// The same marks, stroke for stroke, of which just those under the splash are smudged.
spec fn is_splashed(wet: [Mark], dry: [Mark], splash: Splash) -> Bool {
  wet.size == dry.size and every index in 0..dry.size {
    wet[index] == Mark { ..dry[index], is_smudged: splash.covers(index) }
  }
}

fn splashed(dry: [Mark], splash: Splash) -> List<Mark> {
  claim is_splashed(result, dry, splash)

  List.filled_by(dry.size, index => Mark { ..dry[index], is_smudged: splash.covers(index) })
}

// It's the dry letter, but for the shower's two smudges.
pub spec fn Letter.is_rained_on(self, dry: Letter, shower: Shower) -> Bool {
  @writer == dry.writer
    and @forged == dry.forged
    and is_splashed(@note, dry.note, shower.on_note)
    and every place in 0..postscript_count {
      if place == shower.place {
        is_splashed(@postscripts[place], dry.postscripts[place], shower.on_postscript)
      } else {
        @postscripts[place] == dry.postscripts[place]
      }
    }
}

pub fn Letter.rained_on(self, wording: Wording, shower: Shower) -> Letter {
  proved require @says(wording) and shower.leaves_evidence(wording)
  claim never panics
  claim result.is_rained_on(self, shower)

  // Rain changes no mark's form, so the forgery is as like anyone's hand as it was.
  claim every hand: Hand {
    every habit: Habit {
      imitates(result.postscripts[@forged], habit, hand)
        == imitates(@postscripts[@forged], habit, hand)
    }
  }

  note = splashed(@note, shower.on_note)
  var postscripts = copy @postscripts
  postscripts[shower.place] = splashed(@postscripts[shower.place], shower.on_postscript)

  // Each character of a postscript still has a match in the note.
  prove every character in shared_characters.bytes {
    any genuine in note { genuine.reads_as(character) }
  }

  prove every place in 0..postscript_count {
    spells(postscripts[place], wording.postscripts[place].bytes)
  }

  prove every marks in postscripts {
    every mark in marks { shared_characters.bytes.has(mark.character) }
  }

  // The forgery still shows every habit, so whatever gave it away when it was dry still does.
  spec dry = @postscripts[@forged]
  spec wet = postscripts[@forged]
  prove wet.size == dry.size and every i in 0..dry.size { wet[i].form == dry[i].form }
  prove every habit: Habit {
    any mark in postscripts[shower.place] { mark.shows(habit) }
  }

  prove every marks in postscripts {
    every habit: Habit {
      any mark in marks { mark.shows(habit) }
    }
  }

  prove every habit: Habit {
    imitates(wet, habit, @writer) == imitates(dry, habit, @writer)
  }

  prove every habit: Habit { betrays(wet, habit, @writer) == betrays(dry, habit, @writer) }
  Letter { ..self, note, postscripts }
}

// So which marks are smudged depends on the shower, and not on who wrote them.
pub proof fn smudges_lie_under_shower(
  wet: Letter,
  dry: Letter,
  shower: Shower,
  passage: Int,
  index: Int,
) {
  require dry.is_dry() and wet.is_rained_on(dry, shower)
  require 0 <= passage <= 5 and 0 <= index < wet.passage(passage).size

  claim wet.passage(passage)[index].is_smudged
    == ((passage == 5 and shower.on_note.covers(index))
      or (passage == shower.place and shower.on_postscript.covers(index)))
}
