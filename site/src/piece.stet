// A die on the table. It's known by its color, and the colors are handed out in this order.
import json { Json }
import ./die { Die }

pub table Color | title: Str {
  ruby          | "Ruby"
  sky           | "Sky"
  honey         | "Honey"
  mint          | "Mint"
  lilac         | "Lilac"
  ember         | "Ember"
  lime          | "Lime"
  rose          | "Rose"
  cobalt        | "Cobalt"
  toffee        | "Toffee"
  jade          | "Jade"
  pearl         | "Pearl"
}

Color is Json

// A game begins with these two dice, and the player pours the rest.
pub fn Color.is_dealt(self) -> Bool { self is :ruby | :sky }

pub data Piece {
  key color: Color,
  die: Die,
  // Once Ruby or Sky has been poured again, this is the die that it was dealt as.
  dealt_as: Die? = none,
} where dealt_as is none or color.is_dealt()

pub fn Piece.name(self) -> Str { @color.title }

// The die that the game began with in this color. Only Ruby and Sky have one.
pub fn Piece.dealt_die(self) -> Die? {
  if @color.is_dealt() { @dealt_as else @die } else { none }
}

pub fn Piece.was_poured(self) -> Bool { not @color.is_dealt() or @dealt_as is not none }

pub fn Piece.poured_again(self, die: Die) -> Piece {
  claim result.color == @color and result.die == die and result.was_poured()
  claim result.dealt_die() == @dealt_die()

  Piece { color: @color, die, dealt_as: @dealt_die() }
}
