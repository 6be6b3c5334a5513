// The player's guess at a trigger, and the writing of its lines. verdict.stet judges it.
import ./trigger { Condition, Spell, SpellDays, Trigger, max_spell_days, max_spells }
import ./weather { Light, Warmth, Water }

// A line with no days isn't part of the guess.
pub data Line { condition: Condition = Condition {}, days: SpellDays? = none }
pub data Guess { lines: [Line; max_spells] = [Line {}; max_spells] }

pub type LineNumber = Size where it < max_spells

pub type Part = warmth | water | light

// Steps this part through its choices, and then back to not mattering.
pub fn Line.cycle(edit self, part: Part) {
  match part {
    :warmth => @condition.warmth = following(Warmth.all, @condition.warmth)
    :water => @condition.water = following(Water.all, @condition.water)
    :light => @condition.light = following(Light.all, @condition.light)
  }

  if @days is none { @days = 1 }
}

fn following<T: Equal + Copy>(choices: [T], current: T?) -> T? {
  chosen = current else return choices.first()
  choices.get((try choices.find(chosen)) + 1)
}

pub fn Line.lengthen(edit self) { @days = SpellDays(min((@days else 0) + 1, max_spell_days)) }

pub fn Line.shorten(edit self) {
  days = @days else return
  if days > 1 { @days = days - 1 } else { self = Line {} }
}

pub fn Guess.spells(self) -> Trigger? {
  Trigger.of(@lines.filter_map(line => line.days.map(days => Spell {
    condition: line.condition,
    days,
  })))
}
