// What people may write beside an entry, a cost or a bill.

pub type Note = Text where it.char_count() <= 500
