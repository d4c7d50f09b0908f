// The records and the mornings that the browser keeps.
import storage
import ../rules/game { Game }
import ../rules/mornings { Mornings }
import ../rules/records { Records }
import ./today

live saved_records = storage.slot("records", Records())
pub live records = @saved_records.value

live saved_mornings = storage.slot("mornings", Mornings())
pub live mornings_in_a_row = @saved_mornings.value.in_a_row(today.day)

pub fn note_win(game: Game, alarm_day: Int) {
  @saved_records.change(it => it.note(game))
  @saved_mornings.change(it => it.note(game, alarm_day))
}
