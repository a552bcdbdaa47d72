// What a map is made of: points, paths through them, and the tags on both.
import json { Json }

// Seven places locate a point to about a centimeter. They're exact, so a position that has been to
// the server and back still equals itself.
pub type Degrees = Decimal(7)
pub type Latitude = Degrees where -90 <= it <= 90
pub type Longitude = Degrees where -180 <= it <= 180
pub data Position { lat: Latitude, lon: Longitude }

// A path lists the ids of its points. A positive id is a real one, which the map server assigned.
// A negative id is temporary, and has a meaning only on one phone or in one bundle.
pub type Shape = point(Position) | path(List<Int>)
pub type Tags = Map<Text, Text>

pub data Feature { shape: Shape, tags: Tags = Map() }
pub Feature is Json

pub fn Feature.is_point(self) -> Bool { @shape is :point(_) }

// Returns the ids that a path runs through. A point has none.
pub fn Feature.points(self) -> [Int] {
  match @shape {
    :point(_) => []
    :path(points) => points
  }
}

// Returns this feature with each id in its path replaced.
pub fn Feature.renumbered<E>(self, new_id: fn(Int) -> Int fails E) -> Feature {
  match @shape {
    :point(_) => self
    :path(points) => Feature { shape: :path(points.map(id => new_id(id))), tags: @tags }
  }
}
