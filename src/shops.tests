// Names of several shapes, for tests.
pub table Shop | title: Str {
  bakery       | "Rosa's Bakery"
  thin         | "I"
  round        | "O"
  accented     | "Café Müller & Søn"
  one_word     | "Ironmongery"
  dotted       | "J. 7 L.T."
  broken       | "&|The|Red Lion Inn"
  long         | "The Quick Brown Fox Jumps Over The Lazy Dog Grooming Parlor, Tea Room and Bicycle Repair Works Since 1987"
}

// This fits in plain lettering, but is too long with serifs.
pub const creperie =
  "Crêperie et Pâtisserie Française de la Vallée Enchantée, Spécialités Régionales "
    + "à Emporter Depuis Très Longtemps Déjà"
