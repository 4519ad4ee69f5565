// A die on the table. It's known by its color, and the colors are handed out in this order.
import json { Json }
import ./die { Die }

pub table Color | title: Str {
  ruby          | "Ruby"
  sky           | "Sky"
  honey         | "Honey"
  mint          | "Mint"
  lilac         | "Lilac"
  ember         | "Ember"
  lime          | "Lime"
  rose          | "Rose"
  cobalt        | "Cobalt"
  toffee        | "Toffee"
  jade          | "Jade"
  pearl         | "Pearl"
}

Color is Json

pub data Piece { key color: Color, die: Die }

pub fn Piece.name(self) -> Str { @color.title }
