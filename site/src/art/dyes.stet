// The colors that each cloth is printed in.
import ../rules/cloths { Cloth, Stock }
import ./shapes { Ink }

// `wood` isn't a dye, but the colors of a block's own stained face.
pub table Dyes | ground: Str | outline: Str | hide: Str | shade: Str | bold: Str | gold: Str
    | pale: Str | leaf: Str | vine: Str {
  madder   | "#f5ead2" | "#2b1d1f" | "#34568b" | "#223a63" | "#b5332b" | "#e6a52e" | "#fbf3df" | "#5f8a45" | "#35622f"
  indigo   | "#1f3560" | "#111d3a" | "#f1ead8" | "#a9bfd9" | "#d2503c" | "#edb548" | "#fffaf0" | "#6f9cc4" | "#dbe7f0"
  rose     | "#f4d3cb" | "#47202e" | "#7b7fa8" | "#565985" | "#bf2f5b" | "#f0b445" | "#fff6ec" | "#4f8f73" | "#2c6650"
  turmeric | "#edc25a" | "#34190f" | "#8f2a22" | "#641b18" | "#1f5f66" | "#f0862b" | "#fff5d9" | "#55792f" | "#31511f"
  forest   | "#1f4a3f" | "#0f2620" | "#ecd9b0" | "#bf9f6b" | "#d9604c" | "#f0b93f" | "#fff8e6" | "#7fae6a" | "#c4dc9a"
  crimson  | "#8a1f2b" | "#3a0c14" | "#f3dfb6" | "#d2a868" | "#1c6a70" | "#eeb23c" | "#fff7e4" | "#c9973b" | "#f2cf7c"
  plum     | "#4b2352" | "#220e28" | "#f6e3d3" | "#cfa3b4" | "#e2557b" | "#f5b843" | "#fff7ee" | "#4fa596" | "#9fe0cf"
  iron     | "#1e1b22" | "#09080b" | "#e9c77b" | "#b48a3e" | "#c8372f" | "#f6e7bd" | "#fffaf0" | "#3f8f83" | "#e3b95c"
  wood     | "#74482a" | "#38200f" | "#ecd3a5" | "#c9a26c" | "#b9573a" | "#dfae5c" | "#f8ebce" | "#b39a5a" | "#b5e07a"
}

pub fn dyes_for(cloth: Cloth) -> Dyes { dyes_of(cloth.colors) }

pub table dyes_of(stock: Stock) -> Dyes {
  :tray     => :madder
  :tea      => :indigo
  :nursery  => :rose
  :picnic   => :turmeric
  :supper   => :forest
  :festival => :plum
  :wedding  => :crimson
  :palace   => :iron
}

pub fn Dyes.color(self, ink: Ink) -> Str {
  match ink {
    :outline => @outline
    :hide => @hide
    :shade => @shade
    :bold => @bold
    :gold => @gold
    :pale => @pale
    :leaf => @leaf
    :vine => @vine
  }
}
