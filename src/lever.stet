// Converts between the angle that a chord is turned through, in degrees, and how far its free edge
// moves, in millimeters. That distance is an elevator's throw, or a stabilizer's shim.

pub fn distance(chord: F64, degrees: F64) -> F64 { chord * degrees.to_radians().sin() }

pub fn angle(chord: F64, millimeters: F64) -> F64 { (millimeters / chord).asin().to_degrees() }

expect distance(40.0, -30.0).is_near(-20.0, 1e-12)
expect angle(40.0, -20.0).is_near(-30.0, 1e-12)
