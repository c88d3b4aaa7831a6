// This file is only here for its proofs. A generic function is proved for the types that it's
// given, so these calls choose them.
import ./bins { Edges, Outer, Owner, Place }

pub fn place_int(points: [Int], owner: Owner, outer: Outer, key: Int?) -> Place {
  Edges.new(points, owner, outer).place(key)
}

pub fn place_float(points: [F64], owner: Owner, outer: Outer, key: F64?) -> Place {
  Edges.new(points, owner, outer).place(key)
}
