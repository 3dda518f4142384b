// A hotel, as its listing describes it.
import json { Json }
import ./names { Slug, is_phrase, is_slug }

pub type HotelName = Text where is_phrase(it, 120), "must be one trimmed line of 1 to 120 bytes"

// 0 is a hotel without a rating.
pub type Stars = Int where 0 <= it <= 5

// For one night, in whole units of the site's currency.
pub type Price = Int where 1 <= it <= 1_000_000_000

// Something that a hotel has or is, such as "pool" or "quiet". It starts with a letter, so that an
// address can't confuse it with a price or a rating.
pub type Feature = Text where is_feature(it), "must be a slug that starts with a letter"

pub type Features = List<Feature> where it.size <= 50, "may list at most 50"

pub data Hotel is Json {
  name: HotelName,
  city: Slug,
  stars: Stars,
  price: Price,
  features: Features,
}

fn is_feature(text: Str) -> Bool { is_slug(text) and text[0] is 'a'..='z' }

expect is_feature("pool") and not is_feature("4-stars-or-more") and not is_feature("")
