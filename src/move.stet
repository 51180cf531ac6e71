// What an entry takes with it when it's corrected.
//
// Openings and refers name an entry by its spelling. Those that already name the spelling that it's
// corrected to are marked as inherited, so that they stay behind if it's corrected again. An entry
// that's added owns all that names it, so its first correction ignores any marks.

pub data Move { from: Text, to: Text, is_first: Bool }

// Returns whether something that names `headword` is the entry's own.
pub fn Move.takes(self, headword: Str, is_inherited: Bool) -> Bool {
  headword == @from and (@is_first or not is_inherited)
}
