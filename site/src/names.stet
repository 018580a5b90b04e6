// The lead dogs' names. Each household has its own way of choosing them.
import ./kitchen { TeamNumber }
import ./smell { Smell }

pub fn leader(smell: Smell, number: TeamNumber) -> Text {
  kennel(smell).replace("\n", " ").split(' ').list()[number]
}

fn kennel(smell: Smell) -> Str {
  match smell {
    :woodsmoke => """
      Ember Cinder Soot Flint Tinder Kindle Ash Spark Smudge Bellows Poker Char Flicker Blaze Wick
      Tallow Scuttle Clinker Peat Singe Crackle Hob Trivet Fender Lantern Candle Beacon Damper Flue
      Stoker Hatchet Splinter Billet Puff Glim Toast
      """
    :wool => """
      Mitten Bobbin Purl Skein Thimble Darn Tweed Felt Sock Button Spindle Shuttle Fleece Muffler
      Tassel Bobble Stitch Needle Hank Worsted Flannel Shawl Pocket Patch Hem Cuff Ravel Tangle Knot
      Weft Treadle Gansey Blanket Fuzz Lint Moth
      """
    :spruce => """
      Birch Alder Aspen Rowan Larch Willow Juniper Cedar Tamarack Hemlock Resin Cone Twig Burl Stump
      Lichen Moss Fern Bracken Sorrel Yarrow Nettle Thistle Heather Sedge Catkin Acorn Hazel Holly
      Ivy Sprig Balsam Timber Root Bough Bark
      """
    :salmon => """
      Minnow Smelt Pike Perch Grayling Burbot Coho Sockeye Chum Parr Smolt Roe Kipper Sprat Gill Fin
      Eddy Riffle Ripple Weir Creel Bobber Sinker Gaff Lure Paddle Skiff Otter Mink Dipper Heron
      Osprey Brook Ford Splash Tiddler
      """
    :bilberry => """
      Vega Sirius Rigel Altair Deneb Mizar Alcor Castor Pollux Capella Spica Lyra Orion Ursa Draco
      Comet Nova Halo Sundog Dusk Dawn Midnight Gloaming Luna Crescent Zenith Solstice Meteor Nimbus
      Cirrus Flurry Sleet Rime Squall Thunder Mist
      """
    :bannock => """
      Biscuit Crumb Crust Dumpling Scone Waffle Pancake Muffin Crumpet Barley Rye Oat Bran Malt Yeast
      Butter Honey Treacle Ginger Nutmeg Clove Caraway Poppy Pepper Pudding Porridge Custard Curd
      Skillet Griddle Ladle Spoon Kettle Bun Rusk Seconds
      """
    :cranberry => """
      Fiddle Banjo Bugle Piper Drummer Whistle Reel Jig Polka Waltz Ballad Ditty Carol Chorus Descant
      Treble Alto Tenor Quaver Minim Tempo Presto Largo Coda Encore Echo Yodel Warble Croon Hum
      Jingle Chime Cymbal Tabor Rattle Hush
      """
    :seaweed => """
      Dulse Kelp Wrack Limpet Winkle Cockle Whelk Barnacle Urchin Shrimp Puffin Tern Skua Fulmar
      Eider Gannet Petrel Auk Walrus Narwhal Beluga Selkie Anchor Rudder Tiller Bosun Skipper Dory
      Pebble Shingle Brine Spray Floe Growler Flotsam Jetsam
      """
  }
}

test "every leader has a name of its own" {
  all = Smell.all.flat_map(smell => List.filled_by(36, number => leader(smell, number)))
  expect Set.of(all).size == 288 and all.all(name => name.size >= 3)
}
