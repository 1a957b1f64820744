// How each variety is drawn. The woods of one family have neighboring hues.
import ./varieties { Variety }

pub type Marking = smooth | striped | freckled | russeted | glassy

// `width` and `height` stretch the apple, and so give it its shape and its size.
pub data Look {
  bark: Literal,
  leaf: Literal,
  skin: Literal,
  cheek: Literal,
  marking: Marking,
  width: F64,
  height: F64,
}

fn look(
  bark: Literal,
  leaf: Literal,
  skin: Literal,
  cheek: Literal,
  marking: Marking,
  width: F64,
  height: F64,
) -> Look {
  Look { bark, leaf, skin, cheek, marking, width, height }
}

pub table look_of(variety: Variety) -> Look {
  :plain       => look("#7d6a58", "#7f9c5a", "#b9c26b", "#a9b45c", :smooth, 0.8, 0.78)
  :bellringer  => look("#6f9a35", "#a2c04c", "#b5d84e", "#e3e36a", :smooth, 0.95, 1.18)
  :thunderhead => look("#2f6b52", "#3f7f5c", "#4f9460", "#34525e", :freckled, 1.22, 1.05)
  :harlequin   => look("#d2622a", "#b9a23e", "#f6d14f", "#d6362b", :striped, 1.02, 1.02)
  :lamplighter => look("#eda128", "#dcc04e", "#ffc93c", "#fb8b24", :smooth, 0.94, 1.06)
  :ladybird    => look("#c0272d", "#c9703f", "#dd2c2c", "#a3161f", :freckled, 0.86, 0.76)
  :satchel     => look("#6b3a1c", "#87893a", "#a9692f", "#7c4520", :russeted, 1.14, 0.92)
  :foxcoat     => look("#b3683d", "#d08d3e", "#e5762b", "#f8e3c0", :russeted, 0.98, 0.98)
  :dormouse    => look("#c8a66b", "#bdb878", "#dab877", "#9d7b4b", :russeted, 0.8, 0.76)
  :inkwell     => look("#553a80", "#77689b", "#3f2757", "#8058a8", :freckled, 0.92, 1.08)
  :rosewater   => look("#dc7da4", "#d7a39c", "#fbdcd6", "#ee7fa2", :striped, 0.94, 1.1)
  :hoarfrost   => look("#58a9b0", "#9cc8b4", "#e9f7f2", "#a2d6d3", :glassy, 1.02, 0.92)
  :moonglass   => look("#5c7fd0", "#93aed0", "#dfe4fb", "#9fb0ee", :glassy, 1.0, 1.02)
}

pub type Season = winter | spring | summer | autumn

expect Set.of(Variety.all.map(variety => "{look_of(variety).bark}")).size == Variety.all.size
