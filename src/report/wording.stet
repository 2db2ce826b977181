// How both reports write a charge, a schedule's name and their notes.
import decimal
import printf
import ../schedule { Schedule }
import ../units { tenth_mah }

// Charge that's left is rounded down, and charge that's used is rounded up, so that no figure looks
// better than it is.
pub fn mah_down(charge: i128) -> Text { decimal.text(charge.floor_div(tenth_mah), 1) }
pub fn mah_up(charge: i128) -> Text { decimal.text(-(-charge).floor_div(tenth_mah), 1) }

// What those two have to print, in tenths of a milliampere-hour, each of which is 0.36 C.
pub spec fn tenths_at_most(charge: Int) -> Int { charge.floor_div(360_000_000_000) }
pub spec fn tenths_at_least(charge: Int) -> Int { -tenths_at_most(-charge) }

pub fn shown_name(schedule: Schedule) -> Text { printf.replace_control_chars(schedule.name) }

// Every note is written as bare words, and gets its line here.
pub fn add_notes(edit text: Text, notes: [Text]) {
  claim text == (old text).bytes + note_lines(notes)

  for note in notes { text.add("Note: {note}\n") }
}

pub spec fn note_lines(notes: [Text]) -> [u8] { notes.flat_map(note => "Note: {note}\n".bytes) }
