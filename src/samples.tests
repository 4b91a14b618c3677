// Designs that the tests of several modules share.
import ./design { Design }

pub const trainer_file: [u8] = embed "../examples/trainer.json"

pub fn trainer_text() -> Text { trainer_file.utf8() else panic("the example is UTF-8") }

// Returns the trainer's file with one piece of it replaced.
pub fn trainer_with(piece: Str, replacement: Str) -> Text {
  expect trainer_text().count(piece) == 1
  trainer_text().replace(piece, replacement)
}

pub fn trainer() -> Design { design.parse(trainer_text()) }
