// Sounds as plain data. Times are in seconds, and frequencies in hertz.

// A buzz that glides between two pitches, through the two resonances that make it a vowel.
pub data Vowel { pitch: F64, end_pitch: F64, formants: (F64, F64), is_on_phone: Bool }

// A tone is steady, while a chime dies away.
pub type Timbre = vowel(Vowel) | hiss(F64) | tone(F64) | chime(F64)

pub data Note { at: F64, length: F64, volume: F64, timbre: Timbre }
