// Distances over the earth, which is taken to be a sphere.
import ./units { kilometer }

const radius = 6371.0 * F64(kilometer)

// Both angles are in radians.
pub data Location { latitude: F64, longitude: F64 }

// The haversine formula, for the distance along the ground in millimeters.
pub fn distance(a: Location, b: Location) -> F64 {
  north = ((b.latitude - a.latitude) / 2.0).sin()
  east = ((b.longitude - a.longitude) / 2.0).sin()
  half_chord =
    (north * north + a.latitude.cos() * b.latitude.cos() * east * east).clamp(0.0, 1.0).sqrt()
  2.0 * radius * half_chord.asin()
}
