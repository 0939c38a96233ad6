// Small differences between rotations, held as rotation vectors, which can be added and averaged.

import vectors { Vec3 }
import extra/space { Quat }

// Returns the rotation vector that turns `current` into `target`, by the shorter way around. It's
// in the frame of the fixed camera, so that corrections to different cameras can be compared.
pub fn correction(current: Quat<F64>, target: Quat<F64>) -> Vec3<F64> {
  target.times(current.inverse()).to_rotation_vector()
}

pub fn corrected(current: Quat<F64>, change: Vec3<F64>) -> Quat<F64> {
  renormalized(Quat.from_rotation_vector(change).times(current))
}

// Removes the rounding errors that a product of unit quaternions gathers.
pub fn renormalized(rotation: Quat<F64>) -> Quat<F64> {
  rotation.normalize() else panic("a product of unit quaternions is close to unit length")
}
