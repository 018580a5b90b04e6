// The village's eight households, each known by what its kitchen smells of.
import shading { Rgb, srgb }

pub table Smell | label: Str     | hex: u32 {
  woodsmoke     | "woodsmoke"    | 0xf08a00
  wool          | "wet wool"     | 0x8440e0
  spruce        | "spruce tea"   | 0x2a9d3c
  salmon        | "salmon"       | 0xff5fa2
  bilberry      | "bilberry jam" | 0x2265e8
  bannock       | "hot bannock"  | 0xe3c000
  cranberry     | "cranberries"  | 0xdc2430
  seaweed       | "seaweed soup" | 0x00b0b8
}

// An address names a kitchen by its label, with a hyphen for a space.
pub fn Smell.from_address(word: Str) -> Smell? {
  Smell.all.first_where(smell => smell.label.replace(" ", "-") == word)
}

test Smell.from_address {
  "woodsmoke"    => :woodsmoke
  "wet-wool"     => :wool
  "spruce-tea"   => :spruce
  "salmon"       => :salmon
  "bilberry-jam" => :bilberry
  "hot-bannock"  => :bannock
  "cranberries"  => :cranberry
  "seaweed-soup" => :seaweed
  ""             => none
  "trout"        => none
  "Salmon"       => none
  "salmon "      => none
  "wool"         => none
  "wet wool"     => none
}

pub fn Smell.color(self) -> Rgb { srgb(@hex) }

// The color's red, green and blue, as a style sheet has them.
pub fn Smell.bytes(self) -> (u32, u32, u32) { (@hex >> 16, (@hex >> 8) & 255, @hex & 255) }
