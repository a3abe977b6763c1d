// The grammatical terms that callers and rule files share.

pub type Part = surname | given | patronymic
pub type Gender = masculine | feminine
pub type Case = nominative | genitive | dative | accusative | instrumental | locative | vocative

// Everything besides the name itself that decides its form.
pub data Role { part: Part, gender: Gender, case: Case }

// A case can have this many right forms.
pub const max_variants = 3

// Chooses among them. 1 is the usual form.
pub type VariantNumber = Int where 1 <= it <= max_variants
