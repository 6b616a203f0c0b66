// A love letter with five postscripts, of which one is forged. The brief's rules are claimed here.
import random { Rng }
import ./habit { Habit }
import ./hand { Hand, Mark, spells }
import ./rivals { Rivals, clearance }
import ./wording { Wording, postscript_count }

// A postscript's place on the page, from the top.
pub type Place = Int where 0 <= it < postscript_count

// The passages are numbered as the postscripts are, and the note comes after them.
pub const note_passage = postscript_count

pub type Letter {
  pub readonly writer: Hand,
  pub readonly note: List<Mark>,
  pub readonly postscripts: List<List<Mark>>,
  pub readonly forged: Place,
}
  claim @postscripts.size == postscript_count
  // The true writer could have written everything but exactly one postscript.
  claim @writer.could_write(@note)
  claim every place in 0..postscript_count {
    @writer.could_write(@postscripts[place]) == (place != @forged)
  }
  // The forgery has letters that show a habit outside the true writer's normal range.
  claim any habit: Habit { betrays(@postscripts[@forged], habit, @writer) }
  // Every letter in the forgery also appears in the genuine note.
  claim every mark in @postscripts[@forged] {
    any genuine in @note { genuine.letter == mark.letter }
  }

// Some of the letters show this habit, and each one is well clear of the writer's normal range.
pub spec fn betrays(marks: [Mark], habit: Habit, writer: Hand) -> Bool {
  (any mark in marks { habit.shows_in(mark.letter) }) and every mark in marks {
    level = mark.form.level(habit)
    level <= writer.least(habit) - clearance or level >= writer.most(habit) + clearance
  }
}

pub spec fn imitates(marks: [Mark], habit: Habit, writer: Hand) -> Bool {
  every mark in marks { writer.is_normal(habit, mark) }
}

pub spec fn Letter.says(self, wording: Wording) -> Bool {
  spells(@note, wording.note.bytes) and every place in 0..postscript_count {
    spells(@postscripts[place], wording.postscripts[place].bytes)
  }
}

pub fn Letter.new(
  wording: Wording,
  rivals: Rivals,
  learned: [Habit],
  forged: Place,
  edit rng: Rng,
) -> Letter {
  proved require any habit: Habit { not learned.has(habit) }
  claim result.writer == rivals.writer and result.forged == forged

  // The words are the ones that were dealt, whichever postscript is forged.
  claim result.says(wording)
  claim every habit: Habit {
    if learned.has(habit) {
      imitates(result.postscripts[forged], habit, rivals.writer)
    } else {
      betrays(result.postscripts[forged], habit, rivals.writer)
    }
  }

  // What hasn't been learned is written as the neighbor writes it, and not just unlike Silas.
  claim every habit: Habit {
    learned.has(habit) or imitates(result.postscripts[forged], habit, rivals.neighbor)
  }

  forger = rivals.forging_hand(learned)
  note = rivals.writer.write(wording.note, edit rng)
  var postscripts = List<List<Mark>>()
  for place, words in wording.postscripts {
    hand = if place == forged { forger } else { rivals.writer }
    postscripts.push(hand.write(words, edit rng))
  }

  Letter { writer: rivals.writer, note, postscripts, forged }
}

pub fn Letter.passage(self, number: Int) -> [Mark] {
  if number == note_passage { @note } else { @postscripts[number] }
}
