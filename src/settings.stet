// What the user fixes for a whole book. Only the weights and the saving are left to be chosen.
import ./cleaning { Cleaning, uncleaned }
import ./conversion { Conversion, Copier, Darkest, Strength, Weights }

pub data Settings { copier: Copier, cleaning: Cleaning = uncleaned, darkest: Darkest = 0 }

pub fn Settings.conversion(self, weights: Weights, saving: Strength) -> Conversion {
  claim result.weights == weights and result.saving == saving and @are_kept_by(result)

  Conversion { weights, saving, cleaning: @cleaning, darkest: @darkest }
}

// Ordinary brightness goes through the same copier, but is neither cleaned nor lifted.
pub fn Settings.for_ordinary(self) -> Settings { Settings { copier: @copier } }

pub spec fn Settings.are_kept_by(self, conversion: Conversion) -> Bool {
  conversion.cleaning == @cleaning and conversion.darkest == @darkest
}

// The same, but the conversion may lift less, as ordinary brightness does in a lifted book.
pub spec fn Settings.cover(self, conversion: Conversion) -> Bool {
  conversion.cleaning == @cleaning and conversion.darkest <= @darkest
}
