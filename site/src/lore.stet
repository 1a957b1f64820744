// Who brings each twig, what they say of it, and how the apple turns out to taste.
import ./varieties { Variety }

pub table giver(variety: Variety) -> Str {
  :plain                     => "Nobody"
  :bellringer or :inkwell    => "The vicar"
  :thunderhead or :satchel   => "Big Anders"
  :harlequin or :ladybird    => "The Okafor twins"
  :lamplighter or :moonglass => "Miss Quill"
  :foxcoat or :hoarfrost     => "Old Mr. Pell"
  :dormouse or :rosewater    => "Mrs. Haddad"
}

pub table remark(variety: Variety) -> Str {
  :plain       => "It came with the house."
  :bellringer  => "It has all but swallowed the vestry."
  :thunderhead => "Stand well back."
  :harlequin   => "It shows off, and it shoves."
  :lamplighter => "Never a moment's trouble."
  :ladybird    => "It's only little. Be nice to it."
  :satchel     => "Tough as a boot, and greedy."
  :foxcoat     => "It looks after itself, mostly."
  :dormouse    => "It won't fight for its supper."
  :inkwell     => "From a tree that no longer stands."
  :rosewater   => "My grandmother carried it in her hem."
  :hoarfrost   => "Forty years, and I've had three."
  :moonglass   => "I've never seen it fruit. Do try."
}

pub table taste(variety: Variety) -> Str {
  :plain       => "It tastes of apple."
  :bellringer  => "So sharp that your ears ring. The pips rattle when it's ripe."
  :thunderhead => "It cracks like a plank, and tastes of rain on a hot road."
  :harlequin   => "The red stripes are sweet and the yellow ones sour."
  :lamplighter => "Warm honey and toast. It's the last thing to be seen at dusk."
  :ladybird    => "Two bites of wild strawberry, and it's gone."
  :satchel     => "Walnuts and pencil shavings, like the first day of school."
  :foxcoat     => "Ginger and woodsmoke, with a sly nip at the end."
  :dormouse    => "Hazelnuts and warm milk. You yawn before you reach the core."
  :inkwell     => "Black cherry and licorice. Your tongue is violet for a day."
  :rosewater   => "Pink right through, and like Turkish delight with a crunch."
  :hoarfrost   => "Cold even in the sun. Mint, melon and the first snow."
  :moonglass   => "You can count the pips through it. Pear, cold cream and silence."
}
