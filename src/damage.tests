// A small image to damage. It's isolated, but a change of one byte can give it an alias.
import ./images { Image }

pub fn sound_image() -> List<u8> {
  var image = Image(["a", "b"])
  image.map(0, 1, 600)
  image.map(0, 512, 100, :block_2m)
  image.map(1, 0, 700)
  image.map(1, 262_144, 786_432, :block_1g)
  image.bytes()
}

// A place is a byte of the header, or of the first two entries of a table. The rest are absent.
pub const place_count = 84 + 6 * 16

pub type Place = Int where 0 <= it < place_count

pub fn offset_of(place: Place) -> Int {
  if place < 84 { place } else { 84 + (place - 84) / 16 * 4096 + (place - 84) % 16 }
}
